// One language's translation memory, which finds the earlier line that's most like a new one.
import ./pricing { Percent, lowest_match }
import ./words

pub data Pair { text: Text, translation: Text }
pub data Match { earlier: Pair, likeness: Percent }

// Words are numbered, so that lines are quick to compare.
type Entry { pair: Pair, words: List<Int> }

const unknown_word = -1

pub type Memory {
  entries: List<Entry> = [],  // The latest comes first.
  by_text: Map<Text, Size> = Map(),
  word_numbers: Map<Text, Size> = Map(),
  entries_with_word: List<List<Size>> = [],
}

// `pairs` has the oldest first. Of two that match a line equally well, the later one is chosen.
pub fn Memory.new(pairs: [Pair]) -> Memory {
  var memory = Memory {}
  for pair in reverse pairs {
    if not memory.by_text.has(pair.text) { memory.add(pair) }
  }

  memory
}

fn Memory.add(edit self, pair: Pair) {
  position = @entries.size
  var numbers = List<Int>()
  for word in words.of(pair.text) {
    number = @word_numbers.get_or_insert(word, @entries_with_word.size)
    if number == @entries_with_word.size { @entries_with_word.push([]) }
    if @entries_with_word[number].last() != position { @entries_with_word[number].push(position) }
    numbers.push(number)
  }

  @by_text[pair.text] = position
  @entries.push(Entry { pair, words: numbers })
}

// Returns none unless an earlier line is alike enough for a discount.
pub fn Memory.best_match(self, text: Str) -> Match? {
  if @by_text.get(text) is some(position) {
    return Match { earlier: @entries[position].pair, likeness: 100 }
  }

  line: List<Int> = words.of(text).map(word => @word_numbers.get(word) else unknown_word)
  var best = Candidate { position: @entries.size, likeness: lowest_match }  // Any match beats this.
  var compared = Set<Size>()
  for lacking, word in line.sorted_by(word => @count_entries_with(word)) {
    if word == unknown_word { continue }

    // An entry that hasn't come up yet lacks all of the rarer words, which limits its likeness.
    ceiling = likeness_for(line.size - lacking, line.size)
    for position in @entries_with_word[word] {
      if not best.is_beaten_by(position, ceiling) { break }

      other = @entries[position].words
      by_length = likeness_for(min(line.size, other.size), max(line.size, other.size))
      if not best.is_beaten_by(position, by_length) or not compared.add(position) { continue }

      likeness = likeness_of(line, other)
      if best.is_beaten_by(position, likeness) { best = Candidate { position, likeness } }
    }
  }

  Match { earlier: (try @entries.get(best.position)).pair, likeness: best.likeness }
}

type Candidate { position: Size, likeness: Percent }

fn Candidate.is_beaten_by(self, position: Size, likeness: Percent) -> Bool {
  likeness > @likeness or (likeness == @likeness and position < @position)
}

fn Memory.count_entries_with(self, word: Int) -> Int {
  if word == unknown_word { 0 } else { @entries_with_word[word].size }
}

// The share of the longer line's words that need no edit.
fn likeness_of(a: [Int], b: [Int]) -> Percent {
  longer = max(a.size, b.size)
  likeness_for(longer - edit_distance(a, b), longer)
}

// Only the very same text is 100% alike, so a change of case or punctuation makes it 99%.
fn likeness_for(kept_words: Int, all_words: Int) -> Percent {
  min(100 * kept_words / all_words, 99)
}

// The fewest words to add, drop or replace to turn one line into the other.
fn edit_distance(a: [Int], b: [Int]) -> Int {
  var row: List<Int> = List.filled_by(b.size + 1, column => column)
  for word in a {
    var diagonal = row[0]
    row[0] += 1
    for column, other in b {
      replaced = diagonal + if word == other { 0 } else { 1 }
      diagonal = row[column + 1]
      row[column + 1] = min(replaced, min(diagonal, row[column]) + 1)
    }
  }

  row[b.size]
}
