// What counts as a word, for prices and for comparing lines.
import unicode
import ./placeholders

// Returns the words of `text` in lower case, without the punctuation around them. A word is
// whatever stands between spaces and has a letter or a digit. Placeholders aren't words.
pub fn of(text: Str) -> List<Text> {
  prose = placeholders.split(text).prose
  var words = List<Text>()
  for chunk in unicode.words(prose) {
    word = unicode.trim_where(chunk, c => not unicode.is_letter(c) and not unicode.is_digit(c))
    if not word.is_empty() { words.push(unicode.fold_simple(word)) }
  }

  words
}

expect of("– Åh, S:t Göran har 3 e-postadresser!")
  == ["åh", "s:t", "göran", "har", "3", "e-postadresser"]

expect of(`<b>Hej</b>, {name}!<br>Kom`) == ["hej", "kom"]
expect of(`<#ff0000>%i pilar</color> till {{name}}`) == ["pilar", "till"]
expect of("tio\u{a0}kronor\nkvar").size == 3
expect of(`... {name}?!`).is_empty()
