// The files in the working folder. No other module touches the disk.
import error
import io
import ./config { Config }
import ./lines { Line }

pub fn read_lines() -> List<Line> {
  sheet = io.read_text("lines.csv")
  lines.parse(sheet) catch e { fail error.other("lines.csv: {e}") }
}

pub fn read_config() -> Config {
  text = io.read_text("settings.json")
  config.parse(text) catch e { fail error.other("settings.json: {e}") }
}
