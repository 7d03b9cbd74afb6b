// The parts of a line that the game fills in or acts on, and that a translation has to keep:
// {name}, {{name}}, <tag>, <#ff0000> and printf's %s, %d, %f, %i, %u and %x.

// `prose` is the text with a space in place of each placeholder.
pub data Parts { prose: Text, placeholders: List<Text> }

pub fn split(text: Str) -> Parts {
  var parts = Parts { prose: "", placeholders: [] }, copied = 0, at = 0
  parts.prose.reserve(text.size)
  while at < text.size {
    rest = text.bytes[at..]
    follows_digit = at > 0 and text.bytes[at - 1].is_digit()
    if leading_size(rest, follows_digit) is some(size) {
      parts.prose.add("{text[copied..at]} ")
      parts.placeholders.push(text[at..at + size])
      at += size
      copied = at
    } else if rest.starts_with("\{\{") or rest.starts_with("%%") {
      at += 2  // A doubled sign stands for the sign itself.
    } else {
      at += 1 + (rest[1..].find_in(openers) else break)
    }
  }

  parts.prose.add(text[copied..])
  parts
}

const openers = ascii_set("\{<%")
const brace_enders = ascii_set("\{} \t\n")
const tag_enders = ascii_set("<>\n")
const tag_name_enders = ascii_set("= \t>")
const format_options = ascii_set("0123456789$.+-#")
const flags = ascii_set("+-#")
const length_modifiers = ascii_set("l")
const hex_digits = ascii_set("0123456789abcdefABCDEF")

// Returns the size of the placeholder that `text` starts with, if it starts with one.
fn leading_size(text: [u8], follows_digit: Bool) -> Int? {
  after = match text {
    ['{', '{', ..] => after_double_braces(text)
    ['{', ..] => after_braces(text)
    ['<', '#', ..] => after_color(text)
    ['<', ..] => after_tag(text)
    ['%', ..] => after_printf(text, follows_digit)
    else => none
  }

  text.size - (try after).size
}

// Each of the next five reads one form from the start of `text`, and returns what comes after it.

fn after_double_braces(text: [u8]) -> [u8]? {
  (name, rest) = try cut_before(try text.strip_prefix("\{\{"), brace_enders)
  if name.is_empty() { none } else { rest.strip_prefix("}}") }
}

fn after_braces(text: [u8]) -> [u8]? {
  (_, rest) = try cut_before(try text.strip_prefix("\{"), brace_enders)
  rest.strip_prefix("}")
}

fn after_color(text: [u8]) -> [u8]? {
  (digits, rest) = cut_after_run(try text.strip_prefix("<#"), hex_digits)
  if digits.is_empty() { none } else { rest.strip_prefix(">") }
}

fn after_tag(text: [u8]) -> [u8]? {
  (inside, rest) = try cut_before(try text.strip_prefix("<"), tag_enders)
  (initial, _) = try (inside.strip_prefix("/") else inside).decode_char(0)
  if is_swedish_letter(initial) { rest.strip_prefix(">") } else { none }
}

fn after_printf(text: [u8], follows_digit: Bool) -> [u8]? {
  (options, after_options) = cut_after_run(try text.strip_prefix("%"), format_options)
  if is_percentage(options, follows_digit) { return none }

  (_, rest) = cut_after_run(after_options, length_modifiers)
  match try rest.first() {
    's' | 'd' | 'f' => rest[1..]
    'i' | 'u' | 'x' if not follows_digit => rest[1..]  // "50%ige" is prose.
    else => none
  }
}

fn cut_before(text: [u8], enders: AsciiSet) -> ([u8], [u8])? {
  end = try text.find_in(enders)
  (text[..end], text[end..])
}

fn cut_after_run(text: [u8], members: AsciiSet) -> ([u8], [u8]) {
  end = text.skip(0, members)
  (text[..end], text[end..])
}

// Other letters are left out, since "<épée>" and "<伝説の剣>" are prose.
fn is_swedish_letter(c: Char) -> Bool {
  c is 'a'..='z' | 'å' | 'ä' | 'ö' | 'A'..='Z' | 'Å' | 'Ä' | 'Ö'
}

// Tells the prose in "50 %-skada", "99%...snart" or "10%+dubbel" from printf's options, where a "-"
// goes with a width and there's at most one point.
fn is_percentage(options: [u8], follows_digit: Bool) -> Bool {
  options.ends_with("-")
    or options.count(sign => sign == '.') > 1
    or (follows_digit and options.find_in(flags) is not none)
}

// `body` is all that follows the "<" or "</", including the ">".
pub type Tag { pub readonly is_closing: Bool, body: Str }

// Takes a placeholder that `split` found, and returns none unless it's a tag or a color.
pub fn as_tag(placeholder: Str) -> Tag? {
  if placeholder.strip_prefix("</") is some(body) { return Tag { is_closing: true, body } }
  Tag { is_closing: false, body: try placeholder.strip_prefix("<") }
}

// `<#ff0000>` is short for `<color=#ff0000>`. A slash doesn't end a name, so `<b/>` is named `b/`.
// That's what keeps it from opening `b`.
pub fn Tag.name(self) -> Str {
  if @body.starts_with("#") { return "color" }
  @body[..@body.find_in(tag_name_enders) else panic("a tag ends in >")]
}

// `<b />` opens nothing, but `<link=shop/>` opens `link`, since that slash belongs to its value.
pub fn Tag.opens_its_name(self) -> Bool { not @is_closing and not @body.ends_with(" />") }

// Returns the placeholders inside a tag. The added brace closes one that the tag's end cuts short,
// since `<color=#{:0>6x}>` is taken to end at its first >.
fn held_by(placeholder: Str) -> List<Text> {
  tag = as_tag(placeholder) else return []
  if tag.body.find_in(openers) is none { [] } else { split(tag.body + "}").placeholders }
}

pub type Mismatch = missing(Text) | extra(Text) | reordered

// Says what's wrong with a translation's placeholders, if anything.
pub fn check(source: Str, translation: Str) -> Mismatch? {
  claim (result is none) == agree(split(source).placeholders, split(translation).placeholders)

  mismatch(split(source).placeholders, split(translation).placeholders)
}

// Each placeholder is used as often in one as in the other, and the unnumbered ones are in order.
pub spec fn agree(source: [Text], translated: [Text]) -> Bool {
  source.filter(each => is_unnumbered_spec(each))
      == translated.filter(each => is_unnumbered_spec(each))
    and (every placeholder in translated { source.has(placeholder) })
    and every placeholder in source {
      translated.count(each => each == placeholder) == source.count(each => each == placeholder)
    }
}

fn mismatch(source: [Text], translated: [Text]) -> Mismatch? {
  claim (result is none) == agree(source, translated)
  claim if source == translated { result is none }

  for placeholder in source {
    if uses_of(translated, placeholder) < uses_of(source, placeholder) {
      return :missing(placeholder)
    }
  }

  for placeholder in translated {
    if uses_of(translated, placeholder) > uses_of(source, placeholder) {
      return :extra(placeholder)
    }
  }

  prove every placeholder in source { translated.has(placeholder) }
  prove every placeholder in source {
    uses_of(translated, placeholder) == uses_of(source, placeholder)
  }

  if source.filter(is_unnumbered) != translated.filter(is_unnumbered) { return :reordered }
  none
}

fn uses_of(placeholders: [Text], wanted: Str) -> Int {
  placeholders.count(placeholder => placeholder == wanted)
}

// The game fills these in from left to right, so they can't change places.
fn is_unnumbered(placeholder: Text) -> Bool {
  claim result == is_unnumbered_spec(placeholder)

  takes_next_argument(placeholder) or held_by(placeholder).any(takes_next_argument)
}

spec fn is_unnumbered_spec(placeholder: Text) -> Bool {
  takes_next_argument_spec(placeholder)
    or any held in held_by(placeholder) { takes_next_argument_spec(held) }
}

fn takes_next_argument(placeholder: Text) -> Bool {
  claim result == takes_next_argument_spec(placeholder)

  placeholder == "\{}"
    or placeholder.starts_with("\{:")
    or (placeholder.starts_with("%") and not placeholder.has('$'))
}

spec fn takes_next_argument_spec(placeholder: Text) -> Bool {
  if placeholder.starts_with("%") {
    not placeholder.has('$')
  } else {
    placeholder == "\{}" or placeholder.starts_with("\{:")
  }
}

pub fn Mismatch.message(self) -> Text {
  match self {
    :missing(placeholder) => "the translation is missing {placeholder}"
    :extra(placeholder) => "the translation has an extra {placeholder}"
    :reordered => "the translation has unnumbered placeholders in another order"
  }
}
