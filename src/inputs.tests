// Tests of reading the input files, and that every row counts once (rule 10).
import random
import server/scenarios { CommandResult, write_file }
import ./inks { dark_strip, one_level_dark, repeated, varied }
import ./runs { run_with, stopped, with_inks }

const two_inks = "ink,level,plate\nblack,0,0\ncyan,1,1\nblack,2,2\ncyan,0,0\nblack,1,0\n"

fn curves_problem(rows: Str) -> Text {
  _ = parse_curves("ink,level,plate\n{rows}") catch problem { return problem.message }
  "none"
}

fn readings_problem(rows: Str) -> Text {
  _ = with_readings(parse_curves(two_inks), "sheet,ink,level,density\n{rows}") catch problem {
    return problem.message
  }

  "none"
}

test "a curve's rows may come in any order" {
  inks = parse_curves(two_inks)
  expect inks.map(ink => ink.name) == ["black", "cyan"]
  expect inks[0].in_use.entries == [0, 0, 2]
  expect inks[1].in_use.entries == [0, 1]
}

test "a spreadsheet's export is read" {
  inks = parse_curves("\u{feff}Plate, Note ,Level, Ink\r\n0,,0, black\r\n\r\n1,x,1,\"black\"\r\n")
  expect inks[0].in_use.entries == [0, 1]
}

test "a curve in use that breaks the rules is refused" {
  expect curves_problem("") == "it has no rows"
  expect curves_problem("k,0,0\nk,2,2") == "k has no level 1"
  expect curves_problem("k,0,0\nk,0,0") == "k already has level 0, on line 3"
  expect curves_problem("k,-1,0") == "a level can't be negative, on line 2"
  expect curves_problem("k,0,0\nk,1,3\nk,2,2")
    == "the curve for k is wrong: it decreases at level 2"
  expect curves_problem("k,0,0\nk,1,0.5") == "plate: must be a whole number, on line 3"
  expect curves_problem(",0,0") == "ink: can't be blank, on line 2"
}

test "readings are grouped by ink and sheet, and rounded to four places" {
  rows = "sheet,ink,level,density\na,black,0,-0.01\nb,black,2,1\na,black,2,0.30000000000000004\n"
  inks = with_readings(parse_curves(two_inks), rows)
  expect inks[0].sheets.map(sheet => sheet.name) == ["a", "b"]
  expect inks[0].sheets[0].patches
    == [Patch { level: 0, density: -0.01 }, Patch { level: 2, density: 0.3 }]
  expect inks[1].sheets.is_empty()
}

test "a density may have an exponent, or fewer than four places" {
  rows = "sheet,ink,level,density\na,black,0,{each("-30e-2", "-0.3")}\na,black,2,500e-2\n"
  expect with_readings(parse_curves(two_inks), rows)[0].sheets[0].patches
    == [Patch { level: 0, density: -0.3 }, Patch { level: 2, density: 5 }]
}

test "a reading that can't be right is refused with its line" {
  expect readings_problem("a,black,0,0.2\na,blak,0,0.2") == "blak has no curve in use, on line 3"
  expect readings_problem("a,black,{each(-1, 3)},0.2")
    == "a level of black has to be from 0 to 2, on line 2"
  expect readings_problem("a,black,2,{each("95", "-1.1", "1e300", "NaN")}")
    == "a density has to be from -1 to 5, on line 2"
  expect readings_problem("a,black,2,0,95")
    == "a row has a different number of cells than the header, on line 2"
}

test "a density is rounded to the nearest, and a target's tint keeps four places" {
  expect density_of(0.29996) == 0.3
  expect density_of(0.30004) == 0.3
  expect parse_target("tint,area\n12.5,30\n").areas(8)[1] == 30.0
  expect parse_target("tint,area\n50,70\n50.0001,71\n") succeeds
  expect parse_target("tint,area\n50,70\n50.00001,71\n") fails BadInput { .. }
}

// The claim on `with_readings` starts from the parsed rows, and this starts from the text.
test "every row is filed once, under just the names and the level that it has" (
  seed: u64,
  count: u8,
) {
  names: List<Text> = ["a", "A", "é", "É", "1", "01", "1.0", "#1", "a 1", "a1", "a,1", "sheet"]
  readings: List<Density> = [-1, 0, 1.1, 1.1001, 5]
  var rng = random.new(seed), rows = List<(Text, Text, Int, Density)>()
  for _ in 0..=Int(count) {
    (sheet, ink) = (names[rng.below(names.size)], names[rng.below(names.size)])
    row = (sheet, ink, Int(rng.below(3)), readings[rng.below(readings.size)])
    rows.grow_by(1 + rng.below(3), row)
  }

  lines =
    rows.map(((sheet, ink, level, density)) => "\"{sheet}\",\"{ink}\",{level},{density.text()}\n")
  unmeasured = names.map(name => Ink { name, in_use: Curve([0, 0, 2]) })
  var filed = List<(Text, Text, Int, Density)>()
  for ink in with_readings(unmeasured, "sheet,ink,level,density\n" + lines.join("")) {
    for sheet in ink.sheets {
      expect ink.sheets.count(other => other.name == sheet.name) == 1
      for patch in sheet.patches {
        filed.push((sheet.name, ink.name, patch.level, patch.density))
      }
    }
  }

  expect filed.sorted() == rows.sorted()
}

test "a spreadsheet's readings are corrected, with an earlier table as the curves" with scenarios {
  readings = """
    \u{feff}Density, Level ,Note,INK,Sheet
    1.105, 20,,black,1
    1.104, 20,,black,2
    1.098, 20,,black,3
    1.075, 18,,black,1
    1.072, 18,"wet, so read late",black,2
    1.064, 18,,black,3
    1.01, 16,,black,1
    1.002, 16,,black,2
    1.005, 16,,black,3

    0.92, 14,,black,1
    0.913, 14,,black,2
    0.913, 14,,black,3
    0.806, 12,,black,1
    0.805, 12,,black,2
    0.808, 12,,black,3
    0.685, 10,,black,1
    0.686, 10,,black,2
    0.689, 10,,black,3
    0.572, 8,,black,1
    0.575, 8,,black,2
    0.57, 8,,black,3
    0.466, 6,,black,1
    0.472, 6,,black,2
    0.471, 6,,black,3
    0.363, 4,,black,1
    0.363, 4,,black,2
    0.36, 4,,black,3
    0.308, 2,,black,1
    0.32, 2,,black,2
    0.313, 2,,black,3
    0.22, 0,,black,1
    0.225, 0,,black,2
    0.22, 0,,black,3

    """

  plates = [0, 1, 2, 3, 3, 4, 5, 6, 7, 8, 9, 10, 11, 12, 13, 14, 15, 16, 17, 18, 20]
  table_rows = List.filled_by(plates.size, level => "black,{level},{plates[level]},\n")
  stdout = """
    black: new curve from 3 sheets
      tint  level  prints  gain  target     plate  error
       10%      2    22.0  12.0    21.0    2 -> 2    1.0
       20%      4    31.8  11.8    39.0    3 -> 4    2.4
       30%      6    50.1  20.1    54.0    5 -> 6    3.3
       40%      8    63.8  23.8    66.0    7 -> 7   -2.2
       50%     10    75.7  25.7    76.0    9 -> 9   -0.3
       60%     12    85.2  25.2    84.0  11 -> 11    1.2
       70%     14    91.8  21.8    90.0  13 -> 12   -1.2
       80%     16    96.2  16.2    94.0  15 -> 14    0.3
       90%     18    98.8   8.8    98.0  17 -> 16   -0.2
      error now: 1.8 points on average, 7.2 at worst (level 4)
      expected remaining error: 1.1 points on average, 3.3 at worst (level 6)

    """

  with_inks([], () => {
    write_file("c.csv", "ink,level,plate,expected_error\n" + table_rows.join(""))
    write_file("r.csv", readings.replace("\n", "\r\n"))
    expect run_with("") == CommandResult { stdout }
  })
}

test "a row that repeats another still counts" with scenarios {
  var black = repeated("black", 10, dark_strip)
  black.sheets[1].patches.grow_by(2, Patch { level: 10, density: 1.25 })
  with_inks([black], () => {
    stdout = "black: NO NEW CURVE, because its solid density varies too much, from 1.1 to 1.25\n"
    expect run_with("") == CommandResult { exit_code: 1, stdout }
  })
}

test "sheets whose names differ only in case are different sheets" with scenarios {
  var black = varied("black", dark_strip, "1.1", ["1.1", "1.1", "1.1", "1.25"])
  for at, name in ["a", "b", "c", "A"] { black.sheets[at].name = name }
  with_inks([black], () => {
    stdout = "black: NO NEW CURVE, because its solid density varies too much, from 1.1 to 1.25\n"
    expect run_with("") == CommandResult { exit_code: 1, stdout }
  })
}

test "a target that falls, or isn't a number, is refused" with scenarios {
  row: Str = each("60,69", "NaN,80", "60,NaN", "inf,80")
  with_inks([one_level_dark("black")], () => {
    write_file("t.csv", "tint,area\n50,70\n{row}\n")
    expect run_with("--target t.csv")
      == stopped(2, "t.csv: a target has to rise from 0,0 to 100,100, with no tint twice")
  })
}

test "a target that's all but vertical is refused" with scenarios {
  with_inks([one_level_dark("black")], () => {
    write_file("t.csv", "tint,area\n1e-320,50\n")
    expect run_with("--target t.csv").exit_code == 2
  })
}
