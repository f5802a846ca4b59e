// The two marks that a figure can carry. They travel as one value, so that no screen can take one
// and forget the other.
import fields

// `is_borrowed` says that it drew on neighbours' gauges, and is shown as "≈". `is_assumed` says
// that it rests on rain that was assumed, with no gauge in reach, and is shown as "?".
pub data Marks { is_borrowed: Bool, is_assumed: Bool }
pub Marks is fields.Fields

pub const unmarked = Marks { is_borrowed: false, is_assumed: false }

// For a figure that stands for several, any one of which brings its marks.
pub fn combined(all: [Marks]) -> Marks {
  Marks {
    is_borrowed: all.any(marks => marks.is_borrowed),
    is_assumed: all.any(marks => marks.is_assumed),
  }
}
