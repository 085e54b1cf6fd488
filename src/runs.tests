// Helpers for tests that run the real main on a simulated machine.
import server/scenarios { CommandResult, read_file, run_command }
import ./corrections { Ink }
import ./main

pub fn with_inks(inks: [Ink], scene: fn()) {
  var plates = "ink,level,plate\n", readings = "sheet,ink,level,density\n"
  for ink in inks {
    for level, plate in ink.in_use.entries { plates.add("{ink.name},{level},{plate}\n") }
    for sheet in ink.sheets {
      for patch in sheet.patches {
        readings.add("{sheet.name},{ink.name},{patch.level},{patch.density.text()}\n")
      }
    }
  }

  scenarios.run(main.main, autostart: false, files: [("c.csv", plates), ("r.csv", readings)], scene)
}

pub fn run_with(options: Str) -> CommandResult {
  run_command("r.csv --curves c.csv --out o.csv {options}")
}

// One ink's lines of the new table.
pub fn lines_of(name: Str) -> List<Text> {
  saved = read_file("o.csv") else panic("no table was written")
  saved.lines().filter(line => line.starts_with("{name},")).map(line => copy line)
}

// One ink's entries in the new table.
pub fn plates_of(name: Str) -> List<Int> {
  lines_of(name).map(line => line.split(',').list()[2].to_int() else panic("it isn't whole"))
}

// The report's lines from the gray section on.
pub fn gray_section(result: CommandResult) -> List<Text> {
  lines = result.stdout.lines()
  start = lines.find_where(line => line.starts_with("gray (")) else return []
  lines[start..].map(line => copy line)
}
