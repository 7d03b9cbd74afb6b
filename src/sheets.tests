data Sample { id: Text, text: Text }
Sample is csv.Csv

const pieces: List<Text> = [",", ";", "\t", "\n", "\r\n", "\"", " ", "å"]
const separators: List<csv.Separator> = [',', ';', '\t']

test "a sheet is read whatever its separator, and whatever another column has in it" (
  choices: List<u8>,
  place: u8,
) {
  jumble = choices.map(choice => pieces[Int(choice) % pieces.size]).join("")
  var rows: List<List<Text>> = [["id", "text"], ["a", jumble]]
  for edit row in rows { row.insert(Int(place) % 3, jumble) }
  for separator in separators {
    var writer = csv.Writer.for_programs(separator)
    for row in rows { writer.write_row(row) }
    expect read<Sample>(writer.take_text()) == [(2, Sample { id: "a", text: jumble })]
  }
}
