// Helpers for tests that make up inks, and run the real main on them on a simulated machine.
import random
import server/scenarios { CommandResult, read_file, run_command }
import ./corrections { Ink }
import ./curves { Curve }
import ./densities { Density, DensityUnits, Patch, Sheet }
import ./main
import ./press { Press, linear }

// Each of `strips` has one sheet's densities, at even steps from paper to solid. A dash is a step
// that wasn't measured.
pub fn measured(name: Str, in_use: Curve, strips: [Str]) -> Ink {
  sheets = List.filled_by(strips.size, at => {
    readings = strips[at].words().list()
    steps = List.filled_by(readings.size, step => step).filter(step => readings[step] != "-")
    patches = steps.map(step => Patch {
      level: step * in_use.solid_level() / (readings.size - 1),
      density: DensityUnits.read(readings[step]) else panic("a reading is a number"),
    })

    Sheet { name: "{at + 1}", patches }
  })

  Ink { name, in_use, sheets }
}

// An ink from a clean run of the simulated press.
pub fn printed(name: Str, spread: F64, solid: Int = 20) -> Ink {
  Ink { name, in_use: linear(solid), sheets: Press { spread }.print(linear(solid), steps: 10) }
}

pub fn with_inks(inks: [Ink], scene: fn()) {
  var plates = "ink,level,plate\n", readings = "sheet,ink,level,density\n"
  for ink in inks {
    for level, plate in ink.in_use.entries { plates.add("{ink.name},{level},{plate}\n") }
    for sheet in ink.sheets {
      for patch in sheet.patches {
        readings.add("{sheet.name},{ink.name},{patch.level},{patch.density.text()}\n")
      }
    }
  }

  scenarios.run(main.main, autostart: false, files: [("c.csv", plates), ("r.csv", readings)], scene)
}

pub fn run_with(options: Str) -> CommandResult {
  run_command("r.csv --curves c.csv --out o.csv {options}")
}

// One ink's lines of the new table.
pub fn lines_of(name: Str) -> List<Text> {
  saved = read_file("o.csv") else panic("no table was written")
  saved.lines().filter(line => line.starts_with("{name},")).map(line => copy line)
}

// One ink's entries in the new table.
pub fn plates_of(name: Str) -> List<Int> {
  lines_of(name).map(line => line.split(',').list()[2].to_int() else panic("it isn't whole"))
}

// The report's lines from the gray section on.
pub fn gray_section(result: CommandResult) -> List<Text> {
  lines = result.stdout.lines()
  start = lines.find_where(line => line.starts_with("gray (")) else return []
  lines[start..].map(line => copy line)
}

// An ink on a scale of 0 to 2, whose one tint reads `density`. Its paper is 0.2, and its solid 1.2.
pub fn one_tint(name: Str, density: Density) -> Ink {
  readings: List<Density> = [0.2, density, 1.2]
  patches = List.filled_by(3, level => Patch { level, density: readings[level] })
  Ink { name, in_use: linear(2), sheets: List.filled_by(3, at => Sheet { name: "{at}", patches }) }
}

// An ink on a straight curve, whose sheets all read `strip`.
pub fn repeated(name: Str, solid: Int, strip: Str, sheets: Size = 3) -> Ink {
  measured(name, linear(solid), List.filled(sheets, strip))
}

// These are drawn from `rng`, since most generated inks would be alike. One in eight is unsteady.
fn random_ink(name: Str, solid: Int, edit rng: random.Rng) -> Ink {
  bend = rng.below(7) - 3
  in_use = Curve(List.filled_by(solid + 1, at => at + bend * at * (solid - at) / (12 * solid)))
  dropout = if rng.below(4) == 0 { 0.12 } else { 0.0 }
  seed = u64(rng.below(1000))
  var sheets =
    Press { spread: 1.5 + 1.5 * rng.float(), dropout, noise: 0.005, seed }.print(in_use, steps: 10)
  if rng.below(3) == 0 { sheets[1].patches[4].density += 0.3 }
  if rng.below(8) == 0 { sheets[2].patches[10].density += 0.3 }
  Ink { name, in_use, sheets }
}

// Returns four inks, and the names of two or more of them in any order.
pub fn random_run(seed: u64) -> (List<Ink>, List<Text>) {
  var rng = random.new(seed), names: List<Text> = ["c", "m", "y", "C"]
  solid = [10, 20, 41, 100][rng.below(4)]
  inks = names.map(name => random_ink(name, solid, edit rng))
  rng.shuffle(edit names)
  names.truncate(2 + rng.below(3))
  (inks, names)
}
