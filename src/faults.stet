// What keeps a translation out of the game. `receive` asks this of each row, and it's asked again
// whenever a kept translation is used, since an earlier release may have checked less.
import unicode
import ./placeholders

pub type Fault = blank | bad_placeholders(placeholders.Mismatch)

// Returns the first thing that's wrong with a translation.
pub fn find(source: Str, translation: Str) -> Fault? {
  claim (result is none)
    == (not looks_blank(translation) and placeholders.check(source, translation) is none)

  if looks_blank(translation) { return :blank }
  if placeholders.check(source, translation) is some(mismatch) {
    return :bad_placeholders(mismatch)
  }

  none
}

pub fn looks_blank(cell: Str) -> Bool {
  cell.chars.all(c => c.is_space() or unicode.is_default_ignorable(c))
}

pub fn Fault.message(self) -> Text {
  match self {
    :blank => "the translation is blank"
    :bad_placeholders(mismatch) => mismatch.message()
  }
}
