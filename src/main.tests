// These tests run the real main on a simulated machine.
import server/scenarios { CommandResult, run_command, write_file }

with scenarios

const first_draft = """
  id,text,context
  gate,Ingen får gå in i staden efter mörkrets inbrott.,Vakt
  hello,"Välkommen hem, \{name}!",Mor
  """

fn in_studio(scene: fn()) {
  scenarios.run(main, autostart: false, files: [("lines.csv", first_draft)], scene)
}

test "the lines are counted" {
  in_studio(() => {
    expect run_command("status") == CommandResult { stdout: "2 lines, 11 words\n" }
  })
}

test "a mistake in lines.csv is reported with its place" {
  in_studio(() => {
    write_file("lines.csv", "{first_draft}\ngate,Stopp!,Vakt")
    expect run_command("status")
      == CommandResult { exit_code: 2, stderr: "batches: lines.csv: row 4 repeats the id gate\n" }
  })
}
