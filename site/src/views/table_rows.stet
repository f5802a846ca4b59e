// What the tables' rows hold. This is apart from their views, so that claims can cover it.
import fields
import ../rules/advice { Situation }
import ../rules/district { FieldId }
import ./phrases

pub data FieldRow {
  id: FieldId,
  farmer: Text,
  village: Text,
  crop: Text,
  days_left: Int,
  water: Int,
  doubt: Int,
  basis: Text,
  is_borrowed: Bool,
}

pub FieldRow is fields.Fields

pub fn FieldRow.new(situation: Situation) -> FieldRow {
  claim result.id == situation.field.id and result.water == situation.estimate.best
  claim result.is_borrowed == situation.estimate.is_borrowed()

  (field, estimate) = (situation.field, situation.estimate)
  FieldRow {
    id: field.id,
    farmer: field.farmer,
    village: field.village().label,
    crop: field.planting.crop.label,
    days_left: situation.days_left(),
    water: estimate.best,
    doubt: estimate.high - estimate.low,
    basis: phrases.basis(estimate.basis),
    is_borrowed: estimate.is_borrowed(),
  }
}

// The adviser can hide any other column, so each figure has a label of its own.
pub fn FieldRow.figure(self, mm: Int) -> Text {
  claim result.starts_with("≈") == @is_borrowed

  if @is_borrowed { "≈ {mm}" } else { "{mm}" }
}
