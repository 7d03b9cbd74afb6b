test "each kind of placeholder is found" {
  expect split(`<color=red>{föremål}</color> väger %.2f kg, sa %1$s {0:N2}`).placeholders
    == ["<color=red>", `{föremål}`, "</color>", "%.2f", "%1$s", `{0:N2}`]
  expect split("Gå<br>hem").prose == "Gå hem"
}

test "signs in ordinary prose aren't placeholders" {
  text = each(
    "50% skada",
    "50%ig",
    "50%-skada",
    "50 %-dryck",
    "50%-os",
    "50%ige",
    "50 %-ig",
    "10%+dubbel",
    "5%-10s",
    "100%%s",
    `{{ namn }}`,
    `{{mitt namn}}`,
    `{{}}`,
    `{{namn}`,
    "<#>",
    "<#fg>",
    "<#ff 00>",
    "</#ff>",
    `{ hej }`,
    "a < b > c",
    "<3 >",
    "<a\nb>",
    "%",
    `{`,
    "</",
  )
  expect split(text) == Parts { prose: text, placeholders: [] }
}

test "a translation may move named and numbered placeholders" {
  expect check(`{a} slår {b}`, `{b} wird von {a} geschlagen`) is none
  expect check("%1$s har %2$d", "%2$d hat %1$s") is none
  expect check(`{0} har {1:N2}`, `{1:N2} hat {0}`) is none
  expect check("<b>%s</b> <i>nu</i>", "<i>jetzt</i> <b>%s</b>") is none
}

test "unnumbered placeholders of any kind have to stay in order" {
  first = each("%s", "%.2f", `{}`, `{:>5}`)
  second = each("%d", `{:x}`)
  expect check("{first} har {second}", "Es hat {first} {second}") is none
  expect check("{first} har {second}", "{second} hat {first}") == :reordered
}

table Value | text: Str   | takes_next_argument: Bool {
  string    | "%s"        | true
  number    | "%d"        | true
  hex       | "#%06x"     | true
  share     | "%.1f%%"    | true
  bare      | `{}`        | true
  formatted | `{:x}`      | true
  aligned   | `{:0>6}`    | true
  second    | `{a}_%u`    | true
  numbered  | "%1$d"      | false
  indexed   | `{0}`       | false
  padded    | `{0:>6}`    | false
  named     | `{{namn}}`  | false
  date      | `{dag:%d}`  | false
  in_name   | `{item_%d}` | false
  fixed     | "3"         | false
  percent   | "120%"      | false
  escaped   | "%%s"       | false
  braces    | `{{}}`      | false
}

table Place | before: Str  | after: Str {
  prose     | ""           | ""
  value     | "<sprite="   | ">"
  attribute | `<a b=1 c="` | `" />`
  swedish   | "<Öga="      | ">"
  end_tag   | "</h"        | ">"
}

fn line_with(values: [(Value, Place)]) -> Text {
  values.map(((value, place)) => "{place.before}{value.text}{place.after}").join(" och ")
}

test "a shuffled line passes just if each of the game's arguments still lands in its own place" (
  drawn: List<((Value, Place), u8)>,
) {
  source = drawn.map(pair => pair.0)
  shuffled = drawn.sorted_by(pair => pair.1).map(pair => pair.0)
  is_in_order =
    source.filter(it => it.0.takes_next_argument) == shuffled.filter(it => it.0.takes_next_argument)
  expect check(line_with(source), line_with(shuffled))
    == if is_in_order { none } else { :reordered }
}

test "a translation may not lose, rename or add one" {
  expect check(`Hej {name}`, "Hallo") == :missing(`{name}`)
  expect check(`Hej {name}`, `Hallo {Name}`) == :missing(`{name}`)
  expect check("%s och %s", "%s und") == :missing("%s")
  expect check("<b>Nej</b>", "<b>Nein<b>") == :missing("</b>")
  expect check("Hej", "Hallo %s") == :extra("%s")
}

test "a translation may not lose a %s or %d that has a sign, an alignment or a size" {
  placeholder = each("%+d", "%-10s", "%+.1f", "%ld")
  expect check("Styrka {placeholder}", "Stärke") == :missing(placeholder)
}

test "a translation may not lose a %i, a %u, a %x, a name in double braces or a color" {
  expect check("Du har %i pilar", "Du hast Pfeile") == :missing("%i")
  expect check("%u av %02x", "%u von") == :missing("%02x")
  expect check("%u av %x", "%x von %u") == :reordered
  expect check(`Hej {{name}}`, each("Hallo", `Hallo {name}`)) == :missing(`{{name}}`)
  expect check("<#ff0000>Fara</color>", "Gefahr</color>") == :missing("<#ff0000>")
}

test "a translation may not use a placeholder more often than its source does" {
  placeholder = each("%1$s", "%s", `{name}`, `{}`, "<br>")
  expect check("Hej {placeholder}", "Hallo {placeholder} {placeholder}") == :extra(placeholder)
}

const pieces: List<Text> = [`{`, "}", "<", ">", "/", "%", "$", "1", "s", "å", " ", "#", "i"]

test "any jumble of signs is split with nothing lost" (choices: List<u8>) {
  text = choices.map(choice => pieces[Int(choice) % pieces.size]).join("")
  parts = split(text)
  expect parts.prose.size + parts.placeholders.sum(placeholder => placeholder.size - 1) == text.size
}

table Piece | text: Str     | is_placeholder: Bool {
  word      | "på"          | false
  percent   | "5%% "        | false
  braces    | `{{ sic }}`   | false
  less      | "< 3\n"       | false
  name      | `{namn}`      | true
  bare      | `{}`          | true
  doubled   | `{{föremål}}` | true
  color     | "<#0aF>"      | true
  unsigned  | "%u"          | true
  tag       | "<a href=b>"  | true
  end_tag   | "</a>"        | true
  string    | "%s"          | true
  numbered  | "%2$.1f"      | true
}

test "placeholders are found wherever they stand, and nothing else is" (line: List<Piece>) {
  found = split(line.map(piece => piece.text).join("")).placeholders
  expect found == line.filter(piece => piece.is_placeholder).map(piece => copy piece.text)
}

test "%s, %d, %f, %i, %u and %x are found with any position, flags, width, precision and size" {
  position = each("", "2$")
  flags_and_width = each("", "8", "08", "+", "#", "+08", "-10", "-+5", "+-5")
  precision = each("", ".2")
  kind = each("s", "d", "f", "ld", "lld", "lf", "i", "u", "x", "li", "lu", "llx")
  placeholder = "%{position}{flags_and_width}{precision}{kind}"
  expect split("Få {placeholder}p") == Parts { prose: "Få  p", placeholders: [placeholder] }
}

test "straight after a digit, %i, %u and %x are prose, but %s, %d and %f aren't" {
  start = "%{each("", "2$", "08", ".2", "l")}"
  for kind in ["i", "u", "x"] { expect split("50{start}{kind}").placeholders.is_empty() }
  for kind in ["s", "d", "f"] {
    expect split("50{start}{kind}").placeholders == ["{start}{kind}"]
  }
}

table Pause    | text: Str {
  two_points   | ".."
  ellipsis     | "..."
  one_sign     | "…"
  countdown    | ".3.2.1"
  trailing_off | "-..."
  full_stop    | ". "
  comma        | ","
  cry          | "!"
  dash         | "–"
  space        | " "
}

type Pauses = List<Pause> where 1 <= it.size <= 3

test "however a sentence pauses after a percentage, the next word is prose" (pauses: Pauses) {
  for amount in ["99", "99 ", `{n}`, "<b>9</b>"] {
    for word in ["snart", "done", "fast", "inte", "ute", "xp", "lite", "10s", "klart"] {
      rest = "%{pauses.map(pause => pause.text).join("")}{word}"
      alone = split(amount)
      expect split(amount + rest) == Parts { ..alone, prose: alone.prose + rest }
    }
  }
}

test "a tag begins with any letter of the Swedish alphabet, and with no other character" {
  opener = each("<", "</")
  var initials = ""
  for code in 0..0x1_0000 {
    initial = Char.of(u32(code)) else continue
    tag = "{opener}{initial}-rubrik>"
    if split(tag).placeholders == [tag] { initials.push_char(initial) }
  }

  expect initials == "ABCDEFGHIJKLMNOPQRSTUVWXYZabcdefghijklmnopqrstuvwxyzÄÅÖäåö"
}

test "a name in three braces is an ordinary one, between doubled signs" {
  expect split(`{{{namn}}}`).placeholders == [`{namn}`]
}
