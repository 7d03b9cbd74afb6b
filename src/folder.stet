// The files in the working folder. No other module touches the disk.
import error
import io
import ./lines { Line }

pub fn read_lines() -> List<Line> {
  sheet = io.read_text("lines.csv")
  lines.parse(sheet) catch e { fail error.other("lines.csv: {e}") }
}
