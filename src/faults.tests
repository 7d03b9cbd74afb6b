fn verdict(source: Str, translation: Str) -> Text {
  fault = find(source, translation) else return "sound"
  fault.message().trim_prefix("the translation ")
}

test "a spreadsheet's error is refused in any language, unless the source begins with #" {
  cell = each("#N/A", "#NAME?", "#NAMN?", "#DIV/0!", "#VÄRDEFEL!", "#¡REF!", "#ИМЯ?", "#!")
  padded = "{each("", " ", "\u{a0}")}{cell}{each("", "\n", "\u{3000}")}"
  expect verdict("Plats #1", padded) == "is a spreadsheet error"
  expect verdict("#1!", padded) == "sound"
}

test "other text with a # is sound" {
  text = each("#", "#1", "#Wer da?", "#Wer\u{a0}da?", "Platz#1!", "#N/A.", "#NAME?x")
  expect verdict("Först", text) == "sound"
}

test "the first fault is the one that's named" {
  expect verdict("Hej %s", " ") == "is blank"
  expect verdict("Hej %s", "#NAME?") == "is missing %s"
  expect verdict("<b>5%%</b>", "#</b>5%<b>!") == "is a spreadsheet error"
  expect verdict("<b>5%%</b>", "</b>5%<b>!") == "has a lone %"
}

table Percent       | text: Str    | has_double: Bool | has_lone: Bool {
  word              | "klart"      | false            | false
  number            | "%d"         | false            | false
  in_tag            | "<size=50%>" | false            | false
  in_name           | `{a%%}`      | false            | false
  doubled           | "5%%"        | true             | false
  before_number     | "%%%d"       | true             | false
  after_number      | "%d%%"       | true             | false
  lone              | "5%"         | false            | true
  lone_after_number | "%d%"        | false            | true
  around_tag        | "%<br>%"     | false            | true
  tripled           | "%%%"        | true             | true
}

fn placeholders_in(text: Str) -> List<Text> { placeholders.split(text).placeholders }

test "a lone % is refused just where the source doubles all of its own" (
  drawn: List<(Percent, Percent)>,
) {
  // Each pair is a piece of the source and its translation, with the same placeholders.
  pairs = drawn.filter(((a, b)) => placeholders_in(a.text) == placeholders_in(b.text))
  is_refused = pairs.any(pair => pair.0.has_double)
    and not pairs.any(pair => pair.0.has_lone)
    and pairs.any(pair => pair.1.has_lone)
  source = "Nu " + pairs.map(pair => pair.0.text).join(" ")
  translation = "Jetzt " + pairs.map(pair => pair.1.text).join(" ")
  expect verdict(source, translation) == if is_refused { "has a lone %" } else { "sound" }
}

test "a color opens `color`" {
  source = "<#ff0000>Fara</color>"
  expect verdict(source, "</color>Gefahr<#ff0000>") == "has </color> too early"
  expect verdict(source, "Große <#ff0000>Gefahr</color>") == "sound"
}

test "a slash straight after a tag's name is part of the name" {
  expect verdict("<b/>Nej</b/>", "</b/>Nein<b/>") == "has </b/> too early"
}

table Tag    | text: Str     | opens: Str | closes: Str {
  bold       | "<b>"         | "b"        | ""
  end_bold   | "</b>"        | ""         | "b"
  empty_bold | "<b/>"        | ""         | ""
  spaced     | "<b />"       | ""         | ""
  line_break | "<br>"        | "br"       | ""
  red        | "<color=red>" | "color"    | ""
  hex        | "<#ff0000>"   | "color"    | ""
  end_color  | "</color>"    | ""         | "color"
  link       | "<a href=b/>" | "a"        | ""
  end_link   | "</a >"       | ""         | "a"
  over       | "<över>"      | "över"     | ""
  end_over   | "</över>"     | ""         | "över"
  name       | `{b}`         | ""         | ""
}

// Strikes out each opening tag's partner, and returns the closing tags that are left.
fn unpaired(tags: [Tag]) -> List<Tag> {
  var left = List<Tag>()
  for tag in reverse tags {
    if tag.closes != "" { left.insert(0, tag) }
    if left.find_where(later => later.closes == tag.opens) is some(at) { _ = left.remove(at) }
  }

  left
}

fn line_with(tags: [Tag]) -> Text { "Nej" + tags.map(tag => tag.text).join("x") }

test "however tags are shuffled, the first that newly closes too early is named" (
  drawn: List<(Tag, u8)>,
) {
  source = drawn.map(pair => pair.0)
  shuffled = drawn.sorted_by(pair => pair.1).map(pair => pair.0)
  early = unpaired(shuffled).filter(tag => not unpaired(source).has(tag))
  expect verdict(line_with(source), line_with(shuffled))
    == if early.is_empty() { "sound" } else { "has {early[0].text} too early" }
}
