test "there are forty villages, and 25 of them have a gauge" {
  expect Village.all.size == 40 and gauged_villages.size == 25
}

test "each field is in the village that lists it" {
  expect Village.all.flat_map(village => village.fields().map(field => field.id))
    == List.filled_by(120, id => id)
  expect Village.all.all(village => village.fields().all(field => field.village() == village))
}

test "no two farmers share a name" {
  expect Set.of(all_fields.map(field => field.farmer)).size == 120
}

// No proof can tell that the table has a village on the wrong line, but the map can.
test "each feeder serves one quarter of the map" {
  for village in Village.all {
    expect village.feeder == match (village.x < 240, village.y < 175) {
      (true, true) => :hill
      (false, true) => :temple
      (true, false) => :market
      (false, false) => :river
    }
  }
}
