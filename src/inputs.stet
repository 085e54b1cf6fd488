// Reads the CSV files and the list of gray inks that the technician supplies. Columns are found by
// name, and others are ignored.
import csv
import ./corrections { Ink }
import ./curves { Curve }
import ./densities { Density, DensityUnits, Patch, Sheet }
import ./targets { TargetPoint, Target }

pub data BadInput { message: Text }

type Name = Text where not it.is_empty(), "can't be blank"

data CurveRow { ink: Name, level: Int, plate: Int }
CurveRow is csv.Csv

data ReadingRow { sheet: Name, ink: Name, level: Int, density: F64 }
ReadingRow is csv.Csv

data TargetRow { tint: F64, area: F64 }
TargetRow is csv.Csv

// Returns the inks in the order that they first appear, with no sheets yet.
pub fn parse_curves(text: Str) -> List<Ink> {
  var plates_by_ink = Map<Text, Map<Int, Int>>()
  for (line, row) in numbered_rows<CurveRow>(text) {
    if row.level < 0 { fail at_line(line, "a level can't be negative") }
    edit plates = plates_by_ink.get_or_insert(row.ink, Map())
    if plates.has(row.level) {
      fail at_line(line, "{row.ink} already has level {row.level}")
    }

    plates[row.level] = row.plate
  }

  plates_by_ink.map((name, plates) => Ink { name, in_use: curve_of(name, plates) })
}

fn curve_of(ink: Str, plates: Map<Int, Int>) -> Curve {
  var entries = List<Int>()
  for level in 0..plates.size {
    entries.push(plates.get(level) else fail BadInput { message: "{ink} has no level {level}" })
  }

  Curve(entries) catch flaw {
    fail BadInput { message: "the curve for {ink} is wrong: {flaw}" }
  }
}

// Returns `inks`, each with the sheets that were measured for it.
pub fn with_readings(inks: [Ink], text: Str) -> List<Ink> {
  claim if succeeds {
    result.size == inks.size and every at, ink in inks {
      result[at].name == ink.name and result[at].in_use == ink.in_use
    }
  }

  // Every row counts once, for the ink, sheet and level that it names.
  claim if succeeds { are_filed(numbered_rows<ReadingRow>(text), result) }

  solid_levels = Map.of(inks, ink => (ink.name, ink.in_use.solid_level()))
  var sheets_by_ink = Map<Text, Map<Text, List<Patch>>>()
  rows = numbered_rows<ReadingRow>(text)
  for at, (line, row) in rows {
    invariant every (_, done) in rows[..at] {
      solid_levels.has(done.ink)
        and sheets_by_ink.get(done.ink) is some(filed)
        and filed.has(done.sheet)
    }

    invariant every ink: Text {
      every sheet: Text {
        if sheets_by_ink.get(ink) is some(filed) and filed.get(sheet) is some(patches) {
          patches.size > 0 and patches == patches_in(rows[..at], ink, sheet)
        } else {
          patches_in(rows[..at], ink, sheet).size == 0
        }
      }
    }

    solid_level = solid_levels.get(row.ink) else fail at_line(line, "{row.ink} has no curve in use")
    if not (0 <= row.level <= solid_level) {
      fail at_line(line, "a level of {row.ink} has to be from 0 to {solid_level}")
    }

    density = density_of(row.density) else fail at_line(line, "a density has to be from -1 to 5")
    edit sheets = sheets_by_ink.get_or_insert(row.ink, Map())
    sheets.get_or_insert(row.sheet, []).push(Patch { level: row.level, density })
  }

  measured = inks.map(ink => Ink { ..ink, sheets: sheets_of(ink.name, sheets_by_ink) })
  prove every (_, row) in rows {
    any ink in inks { ink.name == row.ink }
  }

  prove every (_, row) in rows {
    any ink in measured { ink.name == row.ink }
  }

  prove are_filed(rows, measured)
  measured
}

fn sheets_of(ink: Str, sheets_by_ink: Map<Text, Map<Text, List<Patch>>>) -> List<Sheet> {
  claim every at, sheet in result {
    sheets_by_ink.get(ink) is some(filed)
      and filed.get(sheet.name) == sheet.patches
      and every earlier in result[..at] { earlier.name != sheet.name }
  }

  claim if sheets_by_ink.get(ink) is some(filed) {
    every name: Text {
      if filed.has(name) {
        any sheet in result { sheet.name == name }
      }
    }
  }

  sheets = sheets_by_ink.get(ink) else return []
  sheets.map((name, patches) => Sheet { name, patches })
}

// Each row's ink and sheet are there, no sheet is empty or listed twice, and each has just the
// patches of its own rows.
spec fn are_filed(rows: [(Int, ReadingRow)], inks: [Ink]) -> Bool {
  (every (_, row) in rows {
    any ink in inks {
      ink.name == row.ink and any sheet in ink.sheets { sheet.name == row.sheet }
    }
  })
    and every ink in inks {
      every at, sheet in ink.sheets {
        sheet.patches.size > 0
          and sheet.patches == patches_in(rows, ink.name, sheet.name)
          and every earlier in ink.sheets[..at] { earlier.name != sheet.name }
      }
    }
}

spec fn patches_in(rows: [(Int, ReadingRow)], ink: Text, sheet: Text) -> [Patch] {
  rows.flat_map(((_, row)) => {
    if row.ink == ink and row.sheet == sheet and density_of(row.density) is some(density) {
      [Patch { level: row.level, density }]
    } else {
      []
    }
  })
}

pub fn parse_target(text: Str) -> Target {
  // Rounding keeps two tints from being so close that the slope between them overflows.
  points = numbered_rows<TargetRow>(text)
    .map(((_, row)) => { TargetPoint { tint: row.tint.round_to(4), area: row.area } })

  Target.through(points)
    else fail BadInput { message: "a target has to rise from 0,0 to 100,100, with no tint twice" }
}

// Returns the names in `list`, which has commas between them.
pub fn parse_gray(inks: [Ink], list: Str) -> List<Text> {
  names = list.split(',').map(name => copy name.trim())
  if names.any(name => name.is_empty()) { fail BadInput { message: "a name can't be blank" } }
  if names.size < 2 { fail BadInput { message: "it needs two inks or more" } }

  var solid_levels = List<Int>()
  for at, name in names {
    if names[..at].has(name) { fail BadInput { message: "{name} is named twice" } }
    ink = inks.first_where(known => known.name == name)
      else fail BadInput { message: "{name} has no curve in use" }

    solid_levels.push(ink.in_use.solid_level())
  }

  if solid_levels.find_where(level => level != solid_levels[0]) is some(odd) {
    scales = "{names[0]} runs to {solid_levels[0]}, and {names[odd]} to {solid_levels[odd]}"
    fail BadInput { message: "the inks have to be on one scale, but {scales}" }
  }

  names
}

// A spreadsheet may export more places than any instrument measures, so they're rounded off.
fn density_of(reading: F64) -> Density? {
  Density.of(try DensityUnits.from_float(reading, :half_even))
}

// Returns each row with the number of its line.
fn numbered_rows<Row: csv.Csv + Owned>(text: Str) -> List<(Int, Row)> {
  var rows = List<(Int, Row)>()
  {
    var reader = csv.named_reader(text, ',')
    reader.rename_columns(name => name.trim().lower_ascii())
    while reader.next() {
      rows.push((reader.line, reader.decode<Row>(csv.RecordOptions { trim_cells: true })))
    }
  } catch problem {
    fail BadInput { message: "{problem}" }
  }

  if rows.is_empty() { fail BadInput { message: "it has no rows" } }
  rows
}

fn at_line(line: Int, message: Str) -> BadInput {
  BadInput { message: "{message}, on line {line}" }
}
