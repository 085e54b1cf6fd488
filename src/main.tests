// These tests run the real main on a simulated machine.
import random
import server/scenarios { CommandResult, check_all_or_nothing, read_file, run_command, write_file }
import ./curves { Curve }
import ./densities { Density, Sheet }
import ./press { Press, identical_sheets, linear }

const command = "strips.csv -c curves.csv -o new.csv"

// A scale of 0 to 10 keeps the tables short enough to work out by hand.
fn linear_rows(ink: Str) -> Text { straight_rows(ink, 10) }

// With paper at 0.2 and solid at 1.2, plate values 1 to 5 print 39%, 54%, 66%, 76% and 84%. Those
// are the targets for levels 2 to 6.
fn strip_rows(ink: Str, solids: [Str] = ["1.2", "1.2", "1.2"]) -> Text {
  tints = ["0.2", "0.388", "0.489", "0.591", "0.700", "0.813", "0.921", "1.013", "1.128", "1.16"]
  var rows = ""
  for sheet, solid in solids {
    for level, density in tints { rows.add("{sheet + 1},{ink},{level},{density}\n") }
    rows.add("{sheet + 1},{ink},10,{solid}\n")
  }

  rows
}

fn with_files(curve_rows: Str, reading_rows: Str, scene: fn()) {
  curves = "ink,level,plate\n{curve_rows}"
  strips = "sheet,ink,level,density\n{reading_rows}"
  scenarios.run(
    main,
    autostart: false,
    files: [("curves.csv", curves), ("strips.csv", strips)],
    scene,
  )
}

fn with_black(scene: fn()) { with_files(linear_rows("black"), strip_rows("black"), scene) }

// One column of the new table, for one ink.
fn column_of(ink: Str, column: Int) -> Text {
  table_text = read_file("new.csv") else panic("no table was written")
  rows = table_text.lines().filter(row => row.starts_with("{ink},"))
  rows.map(row => copy row.split(',').list()[column]).join(" ")
}

fn refusal(exit_code: Int, message: Str) -> CommandResult {
  CommandResult { exit_code, stderr: "dotgain: {message}\n" }
}

test "a press that prints one level too dark is moved back by one" with scenarios {
  with_black(() => {
    expect run_command(command).exit_code == 0
    expect (read_file("new.csv") else "").starts_with(
      "ink,level,plate,expected_error\nblack,0,0,0.0\n"
    )
    expect column_of("black", 1) == "0 1 2 3 4 5 6 7 8 9 10"
    expect column_of("black", 2) == "0 1 1 2 3 4 5 6 7 8 10"
    expect column_of("black", 3) == "0.0 18.0 0.0 0.0 0.0 0.0 0.0 0.0 0.0 0.0 0.0"
  })
}

test "with a step of 0 nothing moves, and the whole error remains" with scenarios {
  with_black(() => {
    expect run_command("{command} --max-step 0").exit_code == 0
    expect column_of("black", 2) == "0 1 2 3 4 5 6 7 8 9 10"
    expect column_of("black", 3) == "0.0 18.0 15.0 12.0 10.0 8.0 6.0 4.0 4.0 0.9 0.0"
  })
}

test "an unsteady ink keeps its curve, and the others are still corrected" with scenarios {
  strips = strip_rows("cyan", ["1.2", "1.31", "1.2"]) + strip_rows("black")
  with_files(linear_rows("cyan") + linear_rows("black"), strips, () => {
    result = run_command(command)
    expect result.exit_code == 1
    expect result.stdout.starts_with(
      "cyan: NO NEW CURVE, because its solid density varies too much, from 1.2 to 1.31\n"
    )
    expect column_of("cyan", 2) == "0 1 2 3 4 5 6 7 8 9 10"
    expect column_of("cyan", 3).is_blank()
    expect column_of("black", 2) == "0 1 1 2 3 4 5 6 7 8 10"
    expect run_command("{command} --max-solid-spread 0.11").exit_code == 0
  })
}

test "a smudge beside a thin solid doesn't make the ink pass as steady" with scenarios {
  strips = strip_rows("black", ["1.2", "1.0", "1.2"]) + "2,black,10,1.4\n"
  with_files(linear_rows("black"), strips, () => {
    result = run_command(command)
    expect result.exit_code == 1 and plates_of("black") == linear(10).entries
    expect result.stdout
      == "black: NO NEW CURVE, because the solid patches on sheet 2 disagree, at 1 and 1.4\n"
  })
}

test "a table can be read back as the curves in use" with scenarios {
  with_files(linear_rows("black") + linear_rows("cyan"), strip_rows("black"), () => {
    expect run_command(command).exit_code == 1
    expect run_command("strips.csv -c new.csv -o next.csv").exit_code == 1
    expect read_file("next.csv") is not none
  })
}

test "an input is never overwritten" with scenarios {
  input: Str = each("curves.csv", "strips.csv")
  with_black(() => {
    before = read_file(input)
    expect run_command("strips.csv -c curves.csv -o ./{input}")
      == refusal(2, "{input}: --out would overwrite this input")
    expect read_file(input) == before
  })
}

test "bad input or a bad option writes no table" with scenarios {
  with_black(() => {
    expect run_command("x -c curves.csv -o new.csv") == refusal(2, "x: no such file or folder")
    for option in ["--max-step -1", "--max-solid-spread -0.1", "--tolerance 0", "--tolerance 50"] {
      expect run_command("{command} {option}").exit_code == 2
    }

    write_file("strips.csv", "sheet,ink,level,density\n1,black,40,0.5\n")
    expect run_command(command)
      == refusal(2, "strips.csv: a level of black has to be from 0 to 10, on line 2")
    expect read_file("new.csv") is none
  })
}

test "a table that can't be saved isn't reported as made" with scenarios {
  with_black(() => {
    expect run_command("strips.csv -c curves.csv -o missing/new.csv")
      == refusal(3, "missing/new.csv: no such file or folder")
  })
}

test "whatever fails, the table is the old one or the new one" with scenarios {
  with_black(() => {
    write_file("new.csv", "an earlier table")
    check_all_or_nothing(command)
  })
}

test "the report gives the gain, the error that remains and each smudge" with scenarios {
  with_files(linear_rows("black"), strip_rows("black") + "2,black,4,0.95\n", () => {
    expected = """
      black: new curve from 3 sheets
        tint  level  prints  gain  target   plate  error
         10%      1    39.0  29.0    21.0  1 -> 1   18.0
         20%      2    54.0  34.0    39.0  2 -> 1    0.0
         30%      3    66.0  36.0    54.0  3 -> 2    0.0
         40%      4    76.0  36.0    66.0  4 -> 3    0.0
         50%      5    84.0  34.0    76.0  5 -> 4    0.0
         60%      6    90.0  30.0    84.0  6 -> 5    0.0
         70%      7    94.0  24.0    90.0  7 -> 6    0.0
         80%      8    98.0  18.0    94.0  8 -> 7    0.0
         90%      9    98.9   8.9    98.0  9 -> 8    0.0
        error now: 7.1 points on average, 18.0 at worst (level 1)
        expected remaining error: 1.7 points on average, 18.0 at worst (level 1)
        left out: sheet 2, level 4, which read 91.4%

      """
    expect run_command(command) == CommandResult { stdout: expected }
  })
}

test "the report starts from the curve in use, at the level nearest each tint" with scenarios {
  // These strips print plate values 1 and 2 as 39% and 76%, so the cubic has 92.8% at 3.
  strips = ["1", "2", "3"].map(sheet => {
    "{sheet},k,0,0.2\n{sheet},k,2,0.388\n{sheet},k,3,0.7\n{sheet},k,4,1.2\n"
  })

  with_files("k,0,0\nk,1,0\nk,2,1\nk,3,2\nk,4,4\n", strips.join(""), () => {
    rows = run_command(command).stdout.lines()[2..7].map(row => row.words().list().join(" "))
    expect rows == [
      "0% 0 0.0 0.0 0.0 0 -> 0 0.0",
      "25% 1 0.0 -25.0 46.9 0 -> 1 -7.8",
      "50% 2 39.0 -11.0 76.0 1 -> 2 0.0",
      "75% 3 76.0 1.0 92.1 2 -> 3 0.7",
      "100% 4 100.0 0.0 100.0 4 -> 4 0.0",
    ]
  })
}

// The reason that the report gives for refusing black, once `from` in its strips reads `to`.
fn reason_with(from: Str, to: Str) -> Text {
  write_file("strips.csv", "sheet,ink,level,density\n" + strip_rows("black").replace(from, to))
  result = run_command("{command} --max-solid-spread 5")
  expect result.exit_code == 1 and plates_of("black") == linear(10).entries
  copy result.stdout.lines()[0].trim_prefix("black: NO NEW CURVE, because ")
}

test "each refusal says what to look at, and keeps the curve in use" with scenarios {
  with_black(() => {
    expect reason_with("3,black", "2,black") == "it was measured on 2 sheets, and 3 are needed"
    expect reason_with("2,black,10,1.2\n", "") == "sheet 2 has no solid patch"
    expect reason_with("2,black,10,1.2", "2,black,10,0.29")
      == "the solid on sheet 2 is too faint to tell from paper"
    expect reason_with("black,0,", "black,1,") == "it has too few paper patches that agree"
    write_file("curves.csv", "ink,level,plate\n" + straight_rows("black", 20))
    write_file(
      "strips.csv",
      "sheet,ink,level,density\n" + strip_rows("black").replace(",10,", ",20,"),
    )
    expect run_command(command).stdout
      == "black: NO NEW CURVE, because it has no usable patch between plate values 9 and 20\n"
  })
}

test "a name can't put control characters in the report" with scenarios {
  with_files(linear_rows("k\u{1b}[2J"), strip_rows("k\u{1b}[2J"), () => {
    result = run_command(command)
    expect result.exit_code == 0 and not result.stdout.contains("\u{1b}")
  })
}

test "the report says when the step held entries back" with scenarios {
  with_black(() => {
    expect run_command("{command} --max-step 0").stdout.contains("the step held back 8 entries")
  })
}

fn straight_rows(ink: Str, solid: Int) -> Text {
  List.filled_by(solid + 1, level => "{ink},{level},{level}\n").join("")
}

fn rows_of(ink: Str, sheets: [Sheet]) -> List<Text> {
  sheets.flat_map(sheet => {
    sheet.patches.map(patch => "{sheet.name},{ink},{patch.level},{patch.density.text()}\n")
  })
}

fn plates_of(ink: Str) -> List<Int> {
  column_of(ink, 2).words().map(word => word.to_int() else panic("it isn't whole"))
}

// How far the new table has moved a straight curve, at most.
fn largest_move(ink: Str) -> Int {
  var largest = 0
  for level, plate in plates_of(ink) { largest = max(largest, (plate - level).abs()) }
  largest
}

test "the default step is 5% of each ink's own scale, rounded up" with scenarios {
  // The press gains so much that every ink wants to move further than that.
  steps = [(20, 1), (21, 2), (100, 5), (101, 6), (255, 13), (1023, 52)]
  var curve_rows = "", reading_rows = ""
  for (solid, _) in steps {
    curve_rows.add(straight_rows("k{solid}", solid))
    reading_rows.add(rows_of("k{solid}", Press { spread: 4.0 }.print(linear(solid))).join(""))
  }

  with_files(curve_rows, reading_rows, () => {
    expect run_command(command).exit_code == 0
    for (solid, step) in steps { expect largest_move("k{solid}") == step }
    expect run_command("{command} --max-step 3").exit_code == 0
    for (solid, _) in steps { expect largest_move("k{solid}") == 3 }
  })
}

test "by default, solids may be 0.1 apart and no more" with scenarios {
  solid: Str = each("1.3", "1.3001")
  with_files(linear_rows("black"), strip_rows("black", ["1.2", solid, "1.2"]), () => {
    expect run_command(command).exit_code == if solid == "1.3" { 0 } else { 1 }
  })
}

// Runs the identical sheets with one of sheet 2's patches changed. Returns the lines on what was
// left out, and whether the curve is the same as without the change.
fn run_with_patch(step: Int, density: Density, option: Str) -> (List<Text>, Bool) {
  var sheets = identical_sheets()
  write_file("strips.csv", "sheet,ink,level,density\n" + rows_of("k", sheets).join(""))
  expect run_command(command).exit_code == 0
  clean = plates_of("k")

  sheets[1].patches[step].density = density
  write_file("strips.csv", "sheet,ink,level,density\n" + rows_of("k", sheets).join(""))
  result = run_command("{command} {option}")
  expect result.exit_code == 0
  left_out = result.stdout.lines().filter_map(line => line.strip_prefix("  left out: "))
  (left_out.map(line => copy line), plates_of("k") == clean)
}

test "the tolerance decides which readings count, and is 5 points by default" with scenarios {
  with_files(straight_rows("k", 255), "", () => {
    // These are 4.9 and 5.1 points darker than the other sheets' 0.713.
    expect run_with_patch(5, 0.756, "") == ([], false)
    expect run_with_patch(5, 0.756, "--tolerance 4.8")
      == (["sheet 2, level 128, which read 81.7%"], true)
    expect run_with_patch(5, 0.758, "") == (["sheet 2, level 128, which read 81.8%"], true)
    expect run_with_patch(5, 0.758, "--tolerance 5.2") == ([], false)
  })
}

test "the tolerance applies to paper and solid too" with scenarios {
  with_files(straight_rows("k", 255), "", () => {
    expect run_with_patch(0, 0.25, "") == (["sheet 2, level 0, which read 7.7%"], true)
    expect run_with_patch(0, 0.25, "--tolerance 8") == ([], false)
    expect run_with_patch(10, 1.19, "") == (["sheet 2, level 255, which read 102.8%"], true)
    expect run_with_patch(10, 1.19, "--tolerance 11") == ([], false)
    expect run_with_patch(10, 1.14, "") == ([], false)
    expect run_with_patch(10, 1.14, "--tolerance 4")
      == (["sheet 2, level 255, which read 101.3%"], true)
  })
}

test "the tolerance also limits how far the patches may be from a rising curve" with scenarios {
  // On every sheet, level 4 reads 76% and level 5 reads 62%. They're pooled at 69% between
  // the two, and the curve climbs from there, so it misses level 5 by 12.5 points.
  strips = strip_rows("black").replace(",0.813", ",0.555")
  with_files(linear_rows("black"), strips, () => {
    result = run_command(command)
    expect result.exit_code == 1
    expect result.stdout.starts_with(
      "black: NO NEW CURVE, because its patches don't rise: level 4 is"
    )
    expect run_command("{command} --tolerance 12").exit_code == 1
    expect run_command("{command} --tolerance 13").exit_code == 0
  })
}

test "a target file replaces the newsprint target" with scenarios {
  with_black(() => {
    write_file("aim.csv", "tint,area\n50,50\n")
    expect run_command("{command} --target aim.csv --max-step 10").exit_code == 0

    // 60% and 80% are each just past halfway between two plate values.
    expect column_of("black", 2) == "0 0 1 1 1 2 3 3 5 6 10"
    expect run_command("strips.csv -c curves.csv -t aim.csv -o aim.csv")
      == refusal(2, "aim.csv: --out would overwrite this input")
  })
}

test "a target that falls, or isn't a number, is refused" with scenarios {
  row: Str = each("60,69", "NaN,80", "60,NaN", "inf,80")
  with_black(() => {
    write_file("aim.csv", "tint,area\n50,70\n{row}\n")
    expect run_command("{command} --target aim.csv")
      == refusal(2, "aim.csv: a target has to rise from 0,0 to 100,100, with no tint twice")
  })
}

test "a target that's all but vertical is refused" with scenarios {
  with_black(() => {
    write_file("aim.csv", "tint,area\n1e-320,50\n")
    expect run_command("{command} --target aim.csv").exit_code == 2
  })
}

type Level = Int where 0 <= it <= 10
type Hundredths = Int where -100 <= it <= 500

// `odd` readings go on all three sheets, where screening can't remove them, or on just the first.
test "the written table keeps the rules, whatever the curve in use and the readings" (
  inner: [Level; 9],
  odd: List<(Level, Hundredths, Bool)>,
  max_step: Level,
) with scenarios {
  in_use = [0] + inner.sorted().map(plate => Int(plate)) + [10]
  curve_rows = List.filled_by(11, level => "k,{level},{in_use[level]}\n").join("")
  var reading_rows = ""
  for sheet in 1..=3 {
    for level, plate in in_use {
      replaced =
        odd.first_items(3).first_where(((at, _, on_all)) => at == level and (on_all or sheet == 1))
      hundredths = if replaced is some((_, reading, _)) { reading } else { 20 + 10 * plate }
      reading_rows.add("{sheet},k,{level},{hundredths}e-2\n")
    }
  }

  with_files(curve_rows, reading_rows, () => {
    result = run_command("{command} --max-step {max_step}")
    expect result.exit_code == if result.stdout.contains("NO NEW CURVE") { 1 } else { 0 }
    plates = plates_of("k")
    expect column_of("k", 1) == "0 1 2 3 4 5 6 7 8 9 10"
    expect plates.is_sorted() and plates[0] == 0 and plates[10] == 10
    for level, plate in plates { expect (plate - in_use[level]).abs() <= max_step }
    if result.exit_code == 1 { expect plates == in_use }
  })
}

type Run = steady | smudged | unsteady | unmeasured

table Scale | solid: Int | default_step: Int {
  twenty    | 20         | 1
  odd       | 41         | 3
  percent   | 100        | 5
  eight_bit | 255        | 13
}

data DrawnInk { scale: Scale, run: Run, bend: Level, gain: Level }

// It runs from much lighter than a straight curve to much darker.
fn DrawnInk.in_use(self) -> Curve {
  solid = @scale.solid
  Curve(List.filled_by(solid + 1, at => at + (@bend - 5) * at * (solid - at) / (6 * solid)))
}

fn DrawnInk.sheets(self, seed: u64) -> List<Sheet> {
  press = Press { spread: 1.0 + F64(@gain) / 4.0, noise: 0.005, seed }
  var sheets = press.print(@in_use(), steps: 10)
  match @run {
    :steady => {}
    :smudged => sheets[1].patches[4].density += 0.3
    :unsteady => sheets[1].patches[10].density += 0.3
    :unmeasured => sheets.clear()
  }

  sheets
}

fn write_inputs(curve_rows: [Text], reading_rows: [Text]) {
  write_file("curves.csv", "ink,level,plate\n" + curve_rows.join(""))
  write_file("strips.csv", "sheet,ink,level,density\n" + reading_rows.join(""))
}

test "inks on different scales, with their rows mixed, each get the curve that they would alone" (
  drawn: [DrawnInk; 3],
  max_step: Level?,
  seed: u64,
) with scenarios {
  if drawn.all(ink => ink.run is :unmeasured) { return }  // A file with no readings is bad input.
  names = ["k", "K", "k2"]
  run = if max_step is some(step) { "{command} --max-step {step}" } else { copy command }
  curve_rows = List.filled_by(3, at => {
    entries = drawn[at].in_use().entries
    List.filled_by(entries.size, level => "{names[at]},{level},{entries[level]}\n")
  })

  reading_rows = List.filled_by(3, at => rows_of(names[at], drawn[at].sheets(seed +% u64(at))))
  with_files("", "", () => {
    var rng = random.new(seed)
    var all_curves = curve_rows.join([])
    var all_readings = reading_rows.join([])
    rng.shuffle(edit all_curves)
    rng.shuffle(edit all_readings)
    write_inputs(all_curves, all_readings)
    is_any_refused = drawn.any(ink => ink.run is :unsteady | :unmeasured)
    expect run_command(run).exit_code == if is_any_refused { 1 } else { 0 }
    expect (read_file("new.csv") else "").lines().size == all_curves.size + 1
    mixed = names.map(name => (plates_of(name), column_of(name, 1), column_of(name, 3)))

    for at, ink in drawn {
      (plates, levels, errors) = mixed[at]
      in_use = ink.in_use().entries
      expect levels == List.filled_by(in_use.size, level => "{level}").join(" ")
      expect plates.is_sorted() and plates[0] == 0 and plates[ink.scale.solid] == ink.scale.solid
      for level, plate in plates {
        expect (plate - in_use[level]).abs() <= (max_step else ink.scale.default_step)
      }

      if ink.run is :unsteady | :unmeasured {
        expect plates == in_use and errors.is_blank()
        continue
      }

      write_inputs(curve_rows[at], reading_rows[at])
      expect run_command(run).exit_code == 0
      expect (plates_of(names[at]), column_of(names[at], 3)) == (plates, errors)
    }
  })
}

test "an ink's name can hold a comma, a quote or a line break, and still be read back"
    with scenarios {
  cell = "\"red, \"\"warm\"\"\n485\""
  with_files(linear_rows(cell), strip_rows(cell), () => {
    expect run_command(command).exit_code == 0
    inks = inputs.parse_curves(read_file("new.csv") else "")
    expect inks.map(ink => ink.name) == ["red, \"warm\"\n485"]
    expect inks[0].in_use.entries == [0, 1, 1, 2, 3, 4, 5, 6, 7, 8, 10]
  })
}

// These have the density at each level from 0, as `sheet_rows` takes them.
const dark_strip = "0.22 0.32 0.42 0.52 0.62 0.72 0.82 0.91 0.99 1.06 1.1"
const pale_strip = "0.25 0.32 0.4 0.48 0.55 0.62 0.68 0.74 0.79 0.83 0.85"

// A dash in `strip` is a level that wasn't measured.
fn sheet_rows(sheet: Str, ink: Str, strip: Str) -> Text {
  var rows = ""
  for level, density in strip.words().list() {
    if density != "-" { rows.add("{sheet},{ink},{level},{density}\n") }
  }

  rows
}

// A sheet for each of `readings`, which takes the place of `usual` in its strip.
fn varied_rows(ink: Str, strip: Str, usual: Str, readings: [Str]) -> Text {
  sheets = List.filled_by(readings.size, at => {
    sheet_rows("{at + 1}", ink, strip.replace(usual, readings[at]))
  })

  sheets.join("")
}

test "readings that tie for worst go together, and their level is left out" with scenarios {
  (readings, areas) = each(
    ("0.713 0.783 0.853", [78.2, 83.7, 88.4]),
    ("0.69 0.76 0.83", [76.2, 82.0, 86.9]),
    ("0.7 0.77 0.84", [77.0, 82.7, 87.6]),
  )

  strips = varied_rows("black", dark_strip, "0.72", readings.words().list())
  with_files(linear_rows("black"), strips, () => {
    expected = """
      black: new curve from 3 sheets
        tint  level  prints  gain  target   plate  error
         10%      1    23.7  13.7    21.0  1 -> 1    2.7
         20%      2    42.5  22.5    39.0  2 -> 2    3.5
         30%      3    57.5  27.5    54.0  3 -> 3    3.5
         40%      4    69.3  29.3    66.0  4 -> 4    3.3
         50%      5    78.7  28.7    76.0  5 -> 5    2.7
         60%      6    86.3  26.3    84.0  6 -> 6    2.3
         70%      7    91.7  21.7    90.0  7 -> 7    1.7
         80%      8    95.6  15.6    94.0  8 -> 8    1.6
         90%      9    98.5   8.5    98.0  9 -> 9    0.5
        error now: 2.0 points on average, 3.5 at worst (level 2)
        expected remaining error: 2.0 points on average, 3.5 at worst (level 2)
        left out: sheet 1, level 5, which read {areas[0].to_fixed(1)}%
        left out: sheet 2, level 5, which read {areas[1].to_fixed(1)}%
        left out: sheet 3, level 5, which read {areas[2].to_fixed(1)}%

      """
    expect run_command(command) == CommandResult { stdout: expected }
  })
}

test "a reading that's exactly at the tolerance is kept" with scenarios {
  strips = varied_rows("yellow", pale_strip, "0.62", ["0.62", "0.62", "0.65"])
  with_files(linear_rows("yellow"), strips, () => {
    expected = """
      yellow: new curve from 3 sheets
        tint  level  prints  gain  target   plate  error
         10%      1    19.9   9.9    21.0  1 -> 1   -1.1
         20%      2    39.0  19.0    39.0  2 -> 2    0.0
         30%      3    54.9  24.9    54.0  3 -> 3    0.9
         40%      4    66.6  26.6    66.0  4 -> 4    0.6
         50%      5    77.8  27.8    76.0  5 -> 5    1.8
         60%      6    83.9  23.9    84.0  6 -> 6   -0.1
         70%      7    90.3  20.3    90.0  7 -> 7    0.3
         80%      8    95.0  15.0    94.0  8 -> 8    1.0
         90%      9    98.4   8.4    98.0  9 -> 9    0.4
        error now: 0.6 points on average, 1.8 at worst (level 5)
        expected remaining error: 0.6 points on average, 1.8 at worst (level 5)

      """
    expect run_command(command) == CommandResult { stdout: expected }
  })
}

fn three_sheets(ink: Str, strip: Str) -> Text {
  ["1", "2", "3"].map(sheet => sheet_rows(sheet, ink, strip)).join("")
}

fn flat_strip(tint: Str) -> Text { "0.22 " + "{tint} ".repeat(9) + "1.1" }

test "an ink with no tone scale keeps its curve, and the others are corrected" with scenarios {
  flat_inks = [("cyan", "0.22"), ("magenta", "1.1"), ("yellow", "0.6")]
  curve_rows = flat_inks.map(((ink, _)) => linear_rows(ink)).join("") + linear_rows("black")
  strips = flat_inks.map(((ink, tint)) => three_sheets(ink, flat_strip(tint))).join("")
  with_files(curve_rows, strips + three_sheets("black", dark_strip), () => {
    expected = """
      cyan: NO NEW CURVE, because its tints barely change from level 0 to level 9

      magenta: NO NEW CURVE, because its tints barely change from level 1 to level 10

      yellow: NO NEW CURVE, because its tints barely change from level 1 to level 9

      black: new curve from 3 sheets
        tint  level  prints  gain  target   plate  error
         10%      1    23.7  13.7    21.0  1 -> 1    2.7
         20%      2    42.5  22.5    39.0  2 -> 2    3.5
         30%      3    57.5  27.5    54.0  3 -> 3    3.5
         40%      4    69.3  29.3    66.0  4 -> 4    3.3
         50%      5    78.8  28.8    76.0  5 -> 5    2.8
         60%      6    86.3  26.3    84.0  6 -> 6    2.3
         70%      7    91.7  21.7    90.0  7 -> 7    1.7
         80%      8    95.6  15.6    94.0  8 -> 8    1.6
         90%      9    98.5   8.5    98.0  9 -> 9    0.5
        error now: 2.0 points on average, 3.5 at worst (level 2)
        expected remaining error: 2.0 points on average, 3.5 at worst (level 2)

      """
    expect run_command(command) == CommandResult { exit_code: 1, stdout: expected }
    for (ink, _) in flat_inks {
      expect plates_of(ink) == linear(10).entries and column_of(ink, 3).is_blank()
    }
  })
}

test "half of the scale has to rise by 5 points, whatever the tolerance" with scenarios {
  // These midtones are 4.8 and 5.3 points short of solid.
  strips = three_sheets("cyan", "0.22 - - - - 0.98 - - - - 1.1")
    + three_sheets("black", "0.22 - - - - 0.97 - - - - 1.1")

  with_files(linear_rows("cyan") + linear_rows("black"), strips, () => {
    for option in ["", "--tolerance 1", "--tolerance 20"] {
      result = run_command("{command} {option}")
      expect result.exit_code == 1
      expect result.stdout.lines()[..3] == [
        "cyan: NO NEW CURVE, because its tints barely change from level 5 to level 10",
        "",
        "black: new curve from 3 sheets",
      ]
    }
  })
}

test "a strip that was read backward is still refused for not rising" with scenarios {
  strips = three_sheets("black", "0.22 1.06 0.99 0.91 0.82 0.72 0.62 0.52 0.42 0.32 1.1")
  with_files(linear_rows("black"), strips, () => {
    expect run_command(command).stdout.contains("because its patches don't rise")
  })
}

test "solid counts as 100% even when its patches are left out" with scenarios {
  strip = "0.22 0.5 0.7 0.8 0.85 1 1 1 1 1 1.1"
  with_files(linear_rows("k"), varied_rows("k", strip, "1.1", ["1.05", "1.1", "1.15"]), () => {
    expect run_command(command).stdout.lines() == [
      "k: NO NEW CURVE, because its tints barely change from level 5 to level 10",
      "  left out: sheet 1, level 10, which read 98.1%",
      "  left out: sheet 2, level 10, which read 100.0%",
      "  left out: sheet 3, level 10, which read 101.7%",
    ]
  })
}

test "a rise from paper is measured from the mean of its patches" with scenarios {
  // The midtone is 5.2 points above their median, and 4.4 above their mean.
  strips = varied_rows("k", "0.22 - - - - 0.24 - - - - 1.1", "0.22", ["0.22", "0.22", "0.23"])
  with_files(linear_rows("k"), strips, () => {
    expect run_command(command).stdout
      == "k: NO NEW CURVE, because its tints barely change from level 0 to level 5\n"
  })
}

test "patches a quarter of the scale apart get a warning, and a fifth apart don't" with scenarios {
  strips = three_sheets("black", "0.22 - - - - 0.47 - - - - 0.72 - - - - 0.95 - - - - 1.1")
    + three_sheets("cyan", "0.22 - - - 0.42 - - - 0.62 - - - 0.82 - - - 0.99 - - - 1.1")

  with_files(straight_rows("black", 20) + straight_rows("cyan", 20), strips, () => {
    expected = """
      black: new curve from 3 sheets
        tint  level  prints  gain  target     plate  error
         10%      2    23.1  13.1    21.0    2 -> 2    2.1
         20%      4    42.5  22.5    39.0    4 -> 4    3.5
         30%      6    57.4  27.4    54.0    6 -> 6    3.4
         40%      8    69.4  29.4    66.0    8 -> 7   -2.3
         50%     10    78.8  28.8    76.0   10 -> 9   -1.5
         60%     12    86.0  26.0    84.0  12 -> 11   -1.5
         70%     14    91.7  21.7    90.0  14 -> 13   -0.9
         80%     16    95.5  15.5    94.0  16 -> 15   -0.3
         90%     18    98.4   8.4    98.0  18 -> 18    0.4
        error now: 2.0 points on average, 3.5 at worst (level 5)
        expected remaining error: 1.5 points on average, 3.5 at worst (level 5)
        no usable patch between levels 0 and 5, so the error there may be larger

      cyan: new curve from 3 sheets
        tint  level  prints  gain  target     plate  error
         10%      2    23.4  13.4    21.0    2 -> 2    2.4
         20%      4    42.5  22.5    39.0    4 -> 4    3.5
         30%      6    57.4  27.4    54.0    6 -> 6    3.4
         40%      8    69.3  29.3    66.0    8 -> 7   -2.2
         50%     10    78.9  28.9    76.0   10 -> 9   -1.7
         60%     12    86.3  26.3    84.0  12 -> 11   -1.1
         70%     14    91.7  21.7    90.0  14 -> 13   -0.9
         80%     16    95.6  15.6    94.0  16 -> 15   -0.1
         90%     18    98.3   8.3    98.0  18 -> 18    0.3
        error now: 2.1 points on average, 3.5 at worst (level 4)
        expected remaining error: 1.5 points on average, 3.5 at worst (level 4)

      """
    expect run_command(command) == CommandResult { stdout: expected }
  })
}

test "the warning comes before the line on the step, and a refused ink has none" with scenarios {
  strips = three_sheets("cyan", "0.22 - - - - 0.98 - - - - 1.1")
    + three_sheets("black", "0.22 - - - - 0.97 - - - - 1.1")

  with_files(linear_rows("cyan") + linear_rows("black"), strips, () => {
    expected = """
      cyan: NO NEW CURVE, because its tints barely change from level 5 to level 10

      black: new curve from 3 sheets
        tint  level  prints  gain  target   plate  error
         10%      1    27.4  17.4    21.0  1 -> 1    6.4
         20%      2    52.4  32.4    39.0  2 -> 1  -11.6
         30%      3    73.3  43.3    54.0  3 -> 2   -1.6
         40%      4    88.0  48.0    66.0  4 -> 3    7.3
         50%      5    94.7  44.7    76.0  5 -> 4   12.0
         60%      6    96.5  36.5    84.0  6 -> 5   10.7
         70%      7    98.0  28.0    90.0  7 -> 6    6.5
         80%      8    99.1  19.1    94.0  8 -> 7    4.0
         90%      9    99.8   9.8    98.0  9 -> 8    1.1
        error now: 9.8 points on average, 22.0 at worst (level 4)
        expected remaining error: 5.6 points on average, 12.0 at worst (level 5)
        no usable patch between levels 0 and 5, so the error there may be larger
        the step held back 5 entries, so print and measure again with the new curve

      """
    expect run_command(command) == CommandResult { exit_code: 1, stdout: expected }
  })
}

test "a row that repeats another still counts" with scenarios {
  strips = three_sheets("black", dark_strip) + "2,black,10,1.25\n".repeat(2)
  with_files(linear_rows("black"), strips, () => {
    stdout = "black: NO NEW CURVE, because its solid density varies too much, from 1.1 to 1.25\n"
    expect run_command(command) == CommandResult { exit_code: 1, stdout }
  })
}

test "sheets whose names differ only in case are different sheets" with scenarios {
  strips = ["a", "b", "c"].map(sheet => sheet_rows(sheet, "black", dark_strip)).join("")
    + sheet_rows("A", "black", dark_strip.replace("1.1", "1.25"))

  with_files(linear_rows("black"), strips, () => {
    stdout = "black: NO NEW CURVE, because its solid density varies too much, from 1.1 to 1.25\n"
    expect run_command(command) == CommandResult { exit_code: 1, stdout }
  })
}
