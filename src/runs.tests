// Helpers for tests that run the real main on a simulated machine.
import server/scenarios { CommandResult, read_file, run_command, write_file }
import ./corrections { Ink }
import ./main

// The curves in use and the readings, as CSV.
fn input_files(inks: [Ink]) -> (Text, Text) {
  var plates = "ink,level,plate\n", readings = "sheet,ink,level,density\n"
  for ink in inks {
    for level, plate in ink.in_use.entries { plates.add("{ink.name},{level},{plate}\n") }
    for sheet in ink.sheets {
      for patch in sheet.patches {
        readings.add("{sheet.name},{ink.name},{patch.level},{patch.density.text()}\n")
      }
    }
  }

  (plates, readings)
}

// Runs `scene` on a machine that has the input files for `inks`.
pub fn with_inks(inks: [Ink], scene: fn()) {
  (plates, readings) = input_files(inks)
  scenarios.run(main.main, autostart: false, files: [("c.csv", plates), ("r.csv", readings)], scene)
}

// Replaces the input files, partway through a scene.
pub fn write_inks(inks: [Ink]) {
  (plates, readings) = input_files(inks)
  write_file("c.csv", plates)
  write_file("r.csv", readings)
}

pub const command = "r.csv --curves c.csv --out o.csv"

pub fn run_with(options: Str) -> CommandResult { run_command("{command} {options}") }

// What a run that stops with `message` gives.
pub fn stopped(exit_code: Int, message: Str) -> CommandResult {
  CommandResult { exit_code, stderr: "dotgain: {message}\n" }
}

// One ink's lines of the new table.
pub fn lines_of(name: Str) -> List<Text> {
  saved = read_file("o.csv") else panic("no table was written")
  saved.lines().filter(line => line.starts_with("{name},")).map(line => copy line)
}

// One column of the new table, for one ink.
fn column_of(name: Str, column: Int) -> List<Text> {
  lines_of(name).map(line => copy line.split(',').list()[column])
}

fn numbers_in(cells: [Text]) -> List<Int> {
  cells.map(cell => cell.to_int() else panic("it isn't whole"))
}

pub fn levels_of(name: Str) -> List<Int> { numbers_in(column_of(name, 1)) }
pub fn plates_of(name: Str) -> List<Int> { numbers_in(column_of(name, 2)) }

// An ink's expected errors, with a space between each two. It's blank if the ink was refused.
pub fn errors_of(name: Str) -> Text { column_of(name, 3).join(" ") }

pub fn has_old_entries(ink: Ink) -> Bool { plates_of(ink.name) == ink.in_use.entries }

// The report on each ink, and then any on the gray inks.
pub fn sections_of(result: CommandResult) -> List<Text> {
  result.stdout.split_text("\n\n").map(section => copy section.trim())
}

// The report's lines from the gray section on.
pub fn gray_section(result: CommandResult) -> List<Text> {
  lines = result.stdout.lines()
  start = lines.find_where(line => line.starts_with("gray (")) else return []
  lines[start..].map(line => copy line)
}
