// The forty villages and their farmers, all of them made up.
import json { Json }
import random
import ./crops { Crop, Planting, Soil }

// A feeder is the power line that a group of villages' pumps share.
pub type Feeder = hill | temple | market | river

// `x` and `y` are hundreds of metres east and south of the map's corner.
pub table Village | label: Str | x: Int | y: Int | feeder: Feeder | has_gauge: Bool {
  ambodi          | "Ambodi"   | 104    | 46     | :hill          | true
  belkhed         | "Belkhed"  | 171    | 45     | :hill          | false
  chinchur        | "Chinchur" | 225    | 46     | :hill          | true
  devtala         | "Devtala"  | 281    | 45     | :temple        | true
  erandvi         | "Erandvi"  | 347    | 49     | :temple        | false
  gulvadi         | "Gulvadi"  | 399    | 43     | :temple        | true
  hivrani         | "Hivrani"  | 69     | 101    | :hill          | false
  jambhli         | "Jambhli"  | 138    | 92     | :hill          | true
  kavthal         | "Kavthal"  | 202    | 103    | :hill          | true
  limbora         | "Limbora"  | 257    | 98     | :temple        | false
  mohtek          | "Mohtek"   | 310    | 91     | :temple        | true
  nimsar          | "Nimsar"   | 375    | 92     | :temple        | false
  palsodi         | "Palsodi"  | 431    | 94     | :temple        | true
  ranjni          | "Ranjni"   | 38     | 149    | :hill          | true
  savrol          | "Savrol"   | 104    | 153    | :hill          | false
  tembhi          | "Tembhi"   | 165    | 151    | :hill          | false
  umbrol          | "Umbrol"   | 225    | 151    | :hill          | true
  vadsar          | "Vadsar"   | 284    | 146    | :temple        | true
  yelvan          | "Yelvan"   | 352    | 155    | :temple        | true
  borvel          | "Borvel"   | 410    | 151    | :temple        | false
  dhamni          | "Dhamni"   | 72     | 198    | :market        | true
  ghotvi          | "Ghotvi"   | 132    | 196    | :market        | true
  karanjol        | "Karanjol" | 199    | 200    | :market        | true
  khairvan        | "Khairvan" | 260    | 200    | :river         | false
  lonvel          | "Lonvel"   | 321    | 205    | :river         | false
  mogri           | "Mogri"    | 368    | 198    | :river         | true
  nandvel         | "Nandvel"  | 441    | 201    | :river         | true
  pimpar          | "Pimpar"   | 52     | 252    | :market        | false
  rohtal          | "Rohtal"   | 99     | 255    | :market        | true
  shivni          | "Shivni"   | 169    | 250    | :market        | false
  sonvadi         | "Sonvadi"  | 219    | 251    | :market        | true
  takvel          | "Takvel"   | 291    | 256    | :river         | true
  tulsar          | "Tulsar"   | 340    | 250    | :river         | false
  vakodi          | "Vakodi"   | 399    | 248    | :river         | true
  anjvel          | "Anjvel"   | 79     | 301    | :market        | true
  bhendol         | "Bhendol"  | 136    | 304    | :market        | true
  chikhni         | "Chikhni"  | 191    | 308    | :market        | false
  dahivel         | "Dahivel"  | 250    | 307    | :river         | true
  kusmur          | "Kusmur"   | 310    | 304    | :river         | true
  morvan          | "Morvan"   | 371    | 302    | :river         | false
}

Village is Json

pub const gauged_villages: List<Village> = Village.all.filter(village => village.has_gauge)

pub fn Village.squared_distance(self, other: Village) -> Size {
  (east, south) = ((@x - other.x).abs(), (@y - other.y).abs())
  east * east + south * south
}

const fields_per_village = 3
pub const field_count = 40 * fields_per_village

// Each farmer has one field, so this names both.
pub type FieldId = Int where 0 <= it < field_count

pub data Field { key id: FieldId, farmer: Text, planting: Planting }

pub fn village_of(field: FieldId) -> Village { Village.all[field / fields_per_village] }

pub fn Field.village(self) -> Village { village_of(@id) }

// Its position in its village's list.
pub fn Field.place(self) -> Size { @id % fields_per_village }

pub fn Village.fields(self) -> [Field] {
  first = Int(self) * fields_per_village
  all_fields[first..first + fields_per_village]
}

// A message goes by its field's number, and a village's panel by the village's list. They agree,
// so the hours that a farmer is sent are those of the one village that lists them.
pub proof fn each_field_is_in_the_village_that_lists_it(field: FieldId, village: Village) {
  claim all_fields[field].id == field
  claim village_of(field).fields()[all_fields[field].place()].id == field
  claim village.fields().any(listed => listed.id == field) == (village_of(field) == village)
}

// The two lists' sizes have no common factor, so stepping through both repeats no full name.
const given_names = [
  "Sunita", "Ramesh", "Asha", "Vitthal", "Kavita", "Imran", "Lata", "Ganesh", "Meena", "Dattu",
  "Rekha", "Baban", "Shobha", "Anil", "Salma", "Tukaram", "Nanda", "Prakash", "Usha", "Maruti",
  "Vandana", "Sanjay", "Chhaya",
]

const family_names = [
  "Pawar", "Jadhav", "Kale", "Shinde", "Gaikwad", "Patel", "More", "Kamble", "Chavan", "Rathod",
  "Mane",
]

pub const all_fields: List<Field> = lay_out_fields()

// The seed is fixed, since the land is the same in every season.
fn lay_out_fields() -> List<Field> {
  var rng = random.new(40), fields = List<Field>()
  for id in 0..field_count {
    farmer = "{given_names[id % given_names.size]} {family_names[id % family_names.size]}"
    soil = Soil.all[rng.below(Soil.all.size)]
    crop = Crop.all[rng.below(Crop.all.size)]
    fields.push(Field { id, farmer, planting: Planting { soil, crop, sown: -8 - rng.below(16) } })
  }

  fields
}
