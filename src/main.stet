// The command line. Each command reads the working folder, asks the rules, and prints a report.
import cli
import io
import ./folder

// Orders translations of the game text in lines.csv.
type Command =
  | status  // count the lines

Command is cli.Cli

fn run(command: Command) -> u8 {
  match command {
    :status => Console.print(folder.read_lines().size.with_noun("line", "lines"))
  }

  0
}

fn main() -> u8 {
  command = cli.read<Command>("batches") catch e { return cli.report(e) }
  run(command) catch e { io.report(2, "batches: {e}") }
}
