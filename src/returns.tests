import ./documents
import ./fixtures { line_of, place, vendor_with }
import ./placeholders

const german_vendor = vendor_with([("de", 1)])

fn verdicts_on(rows: [Text], is_in_game: Bool = true) -> List<Verdict> {
  line = line_of("Hej %s", "Mor")
  var ordered = Ledger(), in_game = Set<Wording>()
  _ = place(edit ordered, [line], german_vendor)
  if is_in_game { in_game.add(line.wording) }
  sheet = "item;text;context;translation\n" + rows.join("\n")
  receive(edit ordered, sheet, in_game).map(checked => checked.verdict)
}

test "a row can be sent again or corrected, and a blank one erases nothing" {
  rows =
    ["Hallo %s", "\u{a0}", "Hallo %s", "Hi %s"].map(translation => "1;Hej %s;Mor;{translation}")
  expect verdicts_on(rows) == [:accepted, :blank, :unchanged, :corrected]
}

test "a cell with only invisible characters is blank, and erases nothing" {
  invisible = each("\u{200b}", "\u{feff}", " \u{200f} ", "\u{ad}\u{2060}")
  rows = [invisible, "Hallo %s", invisible].map(translation => "1;Hej %s;Mor;{translation}")
  expect verdicts_on(rows) == [:blank, :accepted, :blank]
}

test "a translation of wording that has left the game is outdated" {
  expect verdicts_on(["1;Hej %s;Mor;Hallo %s"], is_in_game: false) == [:outdated]
}

test "a bad row is refused, and doesn't stop the rest" {
  rows: List<Text> = [
    "x;Hej %s;Mor;Hallo %s",
    "1;Hej då %s;Mor;Tschüss %s",
    "1;Hej %s;Far;Hallo %s",
    "1;Hej %s;Mor;Hallo",
    "1;Hej %s;Mor;Hallo %s",
  ]
  expect verdicts_on(rows) == [
    :refused(:unknown_item),
    :refused(:other_wording),
    :refused(:other_wording),
    :refused(:faulty(:bad_placeholders(:missing("%s")))),
    :accepted,
  ]
}

const pieces: List<Text> = [
  "-", "=", "'", "\"", ",", ";", "\t", "\r", "\n", " ", "007", "å", "%s", "|",
]

fn expect_round_trip(text: Str, separator: csv.Separator) {
  line = line_of(text, context: text)
  var ordered = Ledger()
  order = place(edit ordered, [line], german_vendor)
  var cells = csv.rows(documents.for_order(order)[0].contents, ',')
  cells[1][4] = cells[1][3]  // The translator copies the text.

  var writer = csv.Writer.for_programs(separator)
  for row in cells { writer.write_row(row) }
  expect receive(edit ordered, writer.take_text(), Set.of([line.wording]))[0].verdict == :accepted
  expect ordered.translation(line, "de") == line.wording.text
}

test "any text survives the trip through an order sheet" (choices: List<u8>) {
  text = choices.map(choice => pieces[Int(choice) % pieces.size]).join("") + "1"
  separators: List<csv.Separator> = [',', ';', '\t']
  for separator in separators { expect_round_trip(text, separator) }
}

test "a comma in a cell isn't taken for the separator" { expect_round_trip("\r-,1", ';') }

// Returns the translation that's kept when this cell comes back.
fn kept_for(cell: Str) -> Text {
  text = "Hej" + placeholders.split(cell).placeholders.join(" ")
  line = line_of(text)
  var ordered = Ledger()
  _ = place(edit ordered, [line], german_vendor)
  sheet = "item,text,context,translation\n1,{text},,\"{cell.replace(`"`, `""`)}\""
  _ = receive(edit ordered, sheet, Set())
  ordered.translation(line, "de") else panic("the cell should be accepted")
}

fn cell_showing(translation: Str) -> Text {
  sheet = sheets.write(["item", "earlier_translation"], [["1", translation]])
  csv.rows(sheet, ',')[1][1]
}

// Counts the apostrophes before each other byte, and at the end.
fn apostrophes_in(text: Str) -> List<Int> {
  var counts: List<Int> = [0]
  for byte in text.bytes {
    if byte == '\'' { counts[counts.size - 1] += 1 } else { counts.push(0) }
  }

  counts
}

const phrases: List<Text> = [
  "Hi", "80s", "I have 10", "12", "007", "1/2", "5%", "true", "- Hi", "+5 Strength", "-5", "=", "@",
  "sep=",
]

const joints: List<Text> = ["", " ", "'", "\"", ",", ";", "\t", "\n"]

data Phrase { apostrophes: u8, words: u8, joint: u8 }
type Phrases = List<Phrase> where 1 <= it.size <= 4

fn Phrase.typed(self) -> Text {
  "'".repeat(@apostrophes % 3)
    + phrases[Int(@words) % phrases.size]
    + joints[Int(@joint) % joints.size]
}

test "a translation loses nothing but the marks that our own sheet would show it with" (
  drawn: Phrases,
) {
  typed = drawn.map(phrase => phrase.typed()).join("")
  kept = kept_for(typed)
  expect kept.replace("'", "") == typed.replace("'", "")
  (fewest, most) = (apostrophes_in(kept), apostrophes_in(cell_showing(kept)))
  for at, count in apostrophes_in(typed) { expect fewest[at] <= count <= most[at] }

  // So there's a way to type any translation.
  expect kept_for(cell_showing(typed)) == typed
}

test "each line's apostrophe is judged by itself" {
  expect kept_for(each("'- Hi\n- Ho", "- Hi\n'- Ho", "'- Hi\r\n'- Ho")) == "- Hi\n- Ho"
  expect kept_for("'80s music?\n'- Yes") == "'80s music?\n- Yes"
}
