// What keeps a translation out of the game. `receive` asks this of each row, and it's asked again
// whenever a kept translation is used, since an earlier release may have checked less.
import unicode
import ./placeholders

pub type Fault =
  | blank
  | bad_placeholders(placeholders.Mismatch)
  | spreadsheet_error
  | lone_percent
  | early_tag(Text)

// Returns the first thing that's wrong with a translation.
pub fn find(source: Str, translation: Str) -> Fault? {
  claim (result is none)
    == (not looks_blank(translation)
      and placeholders.check(source, translation) is none
      and (source.starts_with("#") or not is_spreadsheet_error(translation))
      and not (doubles_every_percent(source) and has_lone_percent(translation))
      and every tag in early_tags(translation) { early_tags(source).has(tag) })

  if looks_blank(translation) { return :blank }
  if placeholders.check(source, translation) is some(mismatch) {
    return :bad_placeholders(mismatch)
  }

  if is_spreadsheet_error(translation) and not source.starts_with("#") { return :spreadsheet_error }
  if doubles_every_percent(source) and has_lone_percent(translation) { return :lone_percent }

  excused = early_tags(source)
  for tag in early_tags(translation) {
    if not excused.has(tag) { return :early_tag(tag) }
  }

  none
}

pub fn looks_blank(cell: Str) -> Bool {
  cell.chars.all(c => c.is_space() or unicode.is_default_ignorable(c))
}

// It goes by shape, since a spreadsheet names its errors in its user's language.
fn is_spreadsheet_error(cell: Str) -> Bool {
  text = unicode.trim(cell)
  text == "#N/A"
    or (text.starts_with("#")
      and not text.chars.any(c => c.is_space())
      and (text.ends_with("?") or text.ends_with("!")))
}

// That's the sign of a line that the game passes to printf.
fn doubles_every_percent(text: Str) -> Bool {
  text.has('%') and placeholders.split(text).prose.contains("%%") and not has_lone_percent(text)
}

fn has_lone_percent(text: Str) -> Bool { placeholders.split(text).prose.replace("%%", "").has('%') }

// Returns the closing tags that come while no tag of their name is open.
fn early_tags(text: Str) -> List<Text> {
  if not text.has('<') { return [] }

  var early = List<Text>(), open = Map<Text, Int>()
  for placeholder in placeholders.split(text).placeholders {
    tag = placeholders.as_tag(placeholder) else continue
    if tag.is_closing {
      edit depth = open.get_or_insert(tag.name(), 0)
      if depth > 0 { depth -= 1 } else { early.push(placeholder) }
    } else if tag.opens_its_name() {
      open.increment(tag.name())
    }
  }

  early
}

pub fn Fault.message(self) -> Text {
  match self {
    :blank => "the translation is blank"
    :bad_placeholders(mismatch) => mismatch.message()
    :spreadsheet_error => "the translation is a spreadsheet error"
    :lone_percent => "the translation has a lone %"
    :early_tag(tag) => "the translation has {tag} too early"
  }
}
