data Sample { id: Text, text: Text }
Sample is csv.Csv

const pieces: List<Text> = [",", ";", "\t", "\n", "\r\n", "\"", " ", "å"]

test "a sheet is read whatever its separator, and whatever another column has in it" (
  choices: List<u8>,
  place: u8,
) {
  jumble = choices.map(choice => pieces[Int(choice) % pieces.size]).join("")
  var rows: List<List<Text>> = [["id", "text"], ["a", jumble]]
  for edit row in rows { row.insert(Int(place) % 3, jumble) }
  in_use: List<csv.Separator> = [',', ';', '\t']
  for separator in in_use {
    var writer = csv.Writer.for_programs(separator)
    for row in rows { writer.write_row(row) }
    expect read<Sample>(writer.take_text()) == [(2, Sample { id: "a", text: jumble })]
  }
}

test "a column that's named with a comma, between tabs, isn't taken for the separator" {
  expect read<Sample>("id\t,\ttext\na\t\tHej") == [(2, Sample { id: "a", text: "Hej" })]
}

test "a sound sheet with other columns is refused for the one that it lacks" {
  quote = each("", "\"")
  header = ["namn", each("pris", "text")].map(name => "{quote}{name}{quote}")
  expect read<Sample>(header.join(each(",", ";", "\t"))) fails MissingColumn { name: "id" }
}
