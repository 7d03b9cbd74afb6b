fn memory_of(texts: [Text]) -> Memory {
  Memory(List.filled_by(texts.size, at => Pair { text: texts[at], translation: "{at}" }))
}

test "likeness is the share of words that need no edit" {
  memory = memory_of(["Ge mig det röda svärdet.", "Öppna den stora porten."])
  expect memory.best_match("Öppna den stora porten.")?.likeness == 100
  expect memory.best_match("ÖPPNA den stora porten!")?.likeness == 99
  expect memory.best_match("Ge mig det röda svärdet nu.")?.likeness == 83
  expect memory.best_match("Ge mig det svärdet.")?.likeness == 80
  expect memory.best_match("Stäng den stora porten.")?.likeness == 75
  expect memory.best_match("Stäng den lilla porten.") is none
  expect memory.best_match("Porten stora den öppna.") is none
  expect memory.best_match("...") is none
}

test "the latest of equally good matches is chosen" {
  memory = memory_of(["a b c d", "a b c e", "a b c d", "a b x y"])
  expect memory.best_match("a b c d")?.earlier.translation == "2"
  expect memory.best_match("a b c f")?.earlier.translation == "2"
}

// Comparing every pair would take far longer than a test may run.
test "lines that were made from one pattern are matched quickly" {
  pattern = each(
    "Du har hittat ett NAME",
    "NAME har lämnat gruppen",
    "Ge NAME till smeden och hämta NAME i morgon",
    `Tala med {NAME}`,
  )
  memory = memory_of(List.filled_by(40_000, at => pattern.replace("NAME", "gammalt{at}")))
  for at in 0..40_000 {
    expect memory.best_match(pattern.replace("NAME", "nytt{at}"))?.earlier.translation == "39999"
  }
}

// Lines are a few edits away from one sentence, so that they often match.
type Word = ja | nej | kanske
type Edit = add(at: u8, word: Word) | drop(at: u8) | put(at: u8, word: Word)
type Edits = List<Edit> where it.size <= 4

fn edited(edits: [Edit]) -> List<Text> {
  var line: List<Text> = ["ja", "ett", "två", "nej", "tre", "ja", "fyra"]
  for change in edits {
    match change {
      :add(at, word) => line.insert(Int(at) % line.size, word.name)
      :drop(at) => _ = line.remove(Int(at) % line.size)
      :put(at, word) => line[Int(at) % line.size] = word.name
    }
  }

  line
}

fn is_within(a: [Text], b: [Text], edits: Int) -> Bool {
  if a.is_empty() or b.is_empty() { return a.size + b.size <= edits }
  if a[0] == b[0] { return is_within(a[1..], b[1..], edits) }
  edits > 0
    and (is_within(a[1..], b, edits - 1)
      or is_within(a, b[1..], edits - 1)
      or is_within(a[1..], b[1..], edits - 1))
}

fn plain_likeness(a: [Text], b: [Text]) -> Int {
  var edits = 0
  while not is_within(a, b, edits) { edits += 1 }
  100 * (max(a.size, b.size) - edits) / max(a.size, b.size)
}

test "the index finds what comparing with every line finds" (earlier: List<Edits>, wanted: Edits) {
  lines = earlier.map(edits => edited(edits))
  line = edited(wanted)
  var expected: (Int, Text)? = none
  for at, other in lines {
    likeness = plain_likeness(line, other)
    if likeness >= (expected?.0 else 75) { expected = (likeness, "{at}") }
  }

  found = memory_of(lines.map(other => other.join(" "))).best_match(line.join(" "))
  expect found.map(best => (Int(best.likeness), best.earlier.translation)) == expected
}
