// The command line. Each command reads the working folder, asks the rules, and prints a report.
import cli
import io
import ./folder
import ./words

// Orders translations of the game text in lines.csv.
type Command =
  | status  // count the lines and their words

Command is cli.Cli

fn run(command: Command) -> u8 {
  match command {
    :status => {
      lines = folder.read_lines()
      total = lines.sum(line => words.of(line.wording.text).size)
      Console.print("{lines.size.with_noun("line", "lines")}, {total.with_noun("word", "words")}")
    }
  }

  0
}

fn main() -> u8 {
  command = cli.read<Command>("batches") catch e { return cli.report(e) }
  run(command) catch e { io.report(2, "batches: {e}") }
}
