// These tests run the real main on a simulated machine.
import random
import server/scenarios { CommandResult, check_all_or_nothing, read_file, run_command, write_file }
import ./curves { Curve }
import ./densities { Patch, Sheet }
import ./inks { MaxStep, dark_strip, measured, one_level_dark, repeated, varied }
import ./press { Press, linear }
import ./runs {
  command, errors_of, has_old_entries, levels_of, plates_of, run_with, stopped, with_inks,
  write_inks,
}

test "a press that prints one level too dark is moved back by one" with scenarios {
  with_inks([one_level_dark("black")], () => {
    expect run_with("").exit_code == 0
    expect (read_file("o.csv") else "").starts_with(
      "ink,level,plate,expected_error\nblack,0,0,0.0\n"
    )
    expect levels_of("black") == [0, 1, 2, 3, 4, 5, 6, 7, 8, 9, 10]
    expect plates_of("black") == [0, 1, 1, 2, 3, 4, 5, 6, 7, 8, 10]
    expect errors_of("black") == "0.0 18.0 0.0 0.0 0.0 0.0 0.0 0.0 0.0 0.0 0.0"
  })
}

test "with a step of 0 nothing moves, and the whole error remains" with scenarios {
  with_inks([one_level_dark("black")], () => {
    expect run_with("--max-step 0").exit_code == 0
    expect plates_of("black") == [0, 1, 2, 3, 4, 5, 6, 7, 8, 9, 10]
    expect errors_of("black") == "0.0 18.0 15.0 12.0 10.0 8.0 6.0 4.0 4.0 0.9 0.0"
  })
}

test "an unsteady ink keeps its curve, and the others are still corrected" with scenarios {
  with_inks([one_level_dark("cyan", ["1.2", "1.31", "1.2"]), one_level_dark("black")], () => {
    result = run_with("")
    expect result.exit_code == 1
    expect result.stdout.starts_with(
      "cyan: NO NEW CURVE, because its solid density varies too much, from 1.2 to 1.31\n"
    )
    expect plates_of("cyan") == [0, 1, 2, 3, 4, 5, 6, 7, 8, 9, 10]
    expect errors_of("cyan").is_blank()
    expect plates_of("black") == [0, 1, 1, 2, 3, 4, 5, 6, 7, 8, 10]
    expect run_with("--max-solid-spread 0.11").exit_code == 0
  })
}

test "a smudge beside a thin solid doesn't make the ink pass as steady" with scenarios {
  var black = one_level_dark("black", ["1.2", "1.0", "1.2"])
  black.sheets[1].patches.push(Patch { level: 10, density: 1.4 })
  with_inks([black], () => {
    result = run_with("")
    expect result.exit_code == 1 and plates_of("black") == linear(10).entries
    expect result.stdout
      == "black: NO NEW CURVE, because the solid patches on sheet 2 disagree, at 1 and 1.4\n"
  })
}

test "a table can be read back as the curves in use" with scenarios {
  with_inks([one_level_dark("black"), Ink { name: "cyan", in_use: linear(10) }], () => {
    expect run_with("").exit_code == 1
    expect run_command("r.csv -c o.csv -o next.csv").exit_code == 1
    expect read_file("next.csv") is not none
  })
}

test "an input is never overwritten" with scenarios {
  input: Str = each("c.csv", "r.csv")
  with_inks([one_level_dark("black")], () => {
    before = read_file(input)
    expect run_command("r.csv -c c.csv -o ./{input}")
      == stopped(2, "{input}: --out would overwrite this input")
    expect read_file(input) == before
  })
}

test "bad input or a bad option writes no table" with scenarios {
  with_inks([one_level_dark("black")], () => {
    expect run_command("x -c c.csv -o o.csv") == stopped(2, "x: no such file or folder")
    for option in ["--max-step -1", "--max-solid-spread -0.1", "--tolerance 0", "--tolerance 50"] {
      expect run_with(option).exit_code == 2
    }

    write_file("r.csv", "sheet,ink,level,density\n1,black,40,0.5\n")
    expect run_with("") == stopped(2, "r.csv: a level of black has to be from 0 to 10, on line 2")
    expect read_file("o.csv") is none
  })
}

test "a table that can't be saved isn't reported as made" with scenarios {
  with_inks([one_level_dark("black")], () => {
    expect run_command("r.csv -c c.csv -o missing/o.csv")
      == stopped(3, "missing/o.csv: no such file or folder")
  })
}

test "whatever fails, the table is the old one or the new one" with scenarios {
  with_inks([one_level_dark("black")], () => {
    write_file("o.csv", "an earlier table")
    check_all_or_nothing(command)
  })
}

test "the report gives the gain, the error that remains and each smudge" with scenarios {
  var black = one_level_dark("black")
  black.sheets[1].patches.push(Patch { level: 4, density: 0.95 })
  with_inks([black], () => {
    expected = """
      black: new curve from 3 sheets
        tint  level  prints  gain  target   plate  error
         10%      1    39.0  29.0    21.0  1 -> 1   18.0
         20%      2    54.0  34.0    39.0  2 -> 1    0.0
         30%      3    66.0  36.0    54.0  3 -> 2    0.0
         40%      4    76.0  36.0    66.0  4 -> 3    0.0
         50%      5    84.0  34.0    76.0  5 -> 4    0.0
         60%      6    90.0  30.0    84.0  6 -> 5    0.0
         70%      7    94.0  24.0    90.0  7 -> 6    0.0
         80%      8    98.0  18.0    94.0  8 -> 7    0.0
         90%      9    98.9   8.9    98.0  9 -> 8    0.0
        error now: 7.1 points on average, 18.0 at worst (level 1)
        expected remaining error: 1.7 points on average, 18.0 at worst (level 1)
        left out: sheet 2, level 4, which read 91.4%

      """
    expect run_with("") == CommandResult { stdout: expected }
  })
}

test "the report starts from the curve in use, at the level nearest each tint" with scenarios {
  // These strips print plate values 1 and 2 as 39% and 76%, so the cubic has 92.8% at 3.
  strip = "0.2 - 0.388 0.7 1.2"
  with_inks([measured("k", Curve([0, 0, 1, 2, 4]), [strip, strip, strip])], () => {
    rows = run_with("").stdout.lines()[2..7].map(row => row.words().list().join(" "))
    expect rows == [
      "0% 0 0.0 0.0 0.0 0 -> 0 0.0",
      "25% 1 0.0 -25.0 46.9 0 -> 1 -7.8",
      "50% 2 39.0 -11.0 76.0 1 -> 2 0.0",
      "75% 3 76.0 1.0 92.1 2 -> 3 0.7",
      "100% 4 100.0 0.0 100.0 4 -> 4 0.0",
    ]
  })
}

// The reason that the report gives for refusing `ink`.
fn reason_for(ink: Ink) -> Text {
  write_inks([ink])
  result = run_with("--max-solid-spread 5")
  expect result.exit_code == 1 and has_old_entries(ink)
  copy result.stdout.lines()[0].trim_prefix("{ink.name}: NO NEW CURVE, because ")
}

test "each refusal says what to look at, and keeps the curve in use" with scenarios {
  var two_sheets = one_level_dark("black"), no_paper = one_level_dark("black")
  two_sheets.sheets[2].name = "2"
  for edit sheet in no_paper.sheets { sheet.patches[0].level = 1 }

  with_inks([one_level_dark("black")], () => {
    expect reason_for(two_sheets) == "it was measured on 2 sheets, and 3 are needed"
    expect reason_for(one_level_dark("black", ["1.2", "-", "1.2"])) == "sheet 2 has no solid patch"
    expect reason_for(one_level_dark("black", ["1.2", "0.29", "1.2"]))
      == "the solid on sheet 2 is too faint to tell from paper"
    expect reason_for(no_paper) == "it has too few paper patches that agree"

    var no_shadows = Ink { ..one_level_dark("black"), in_use: linear(20) }
    for edit sheet in no_shadows.sheets { sheet.patches[10].level = 20 }
    write_inks([no_shadows])
    expect run_with("").stdout
      == "black: NO NEW CURVE, because it has no usable patch between plate values 9 and 20\n"
  })
}

test "a name can't put control characters in the report" with scenarios {
  with_inks([one_level_dark("k\u{1b}[2J")], () => {
    result = run_with("")
    expect result.exit_code == 0 and not result.stdout.contains("\u{1b}")
  })
}

test "the report says when the step held entries back" with scenarios {
  with_inks([one_level_dark("black")], () => {
    expect run_with("--max-step 0").stdout.contains("the step held back 8 entries")
  })
}

// How far the new table has moved a straight curve, at most.
fn largest_move(ink: Str) -> Int {
  var largest = 0
  for level, plate in plates_of(ink) { largest = max(largest, (plate - level).abs()) }
  largest
}

test "the default step is 5% of each ink's own scale, rounded up" with scenarios {
  // The press gains so much that every ink wants to move further than that.
  steps = [(20, 1), (21, 2), (100, 5), (101, 6), (255, 13), (1023, 52)]
  inks = steps.map(((solid, _)) => {
    Ink {
      name: "k{solid}",
      in_use: linear(solid),
      sheets: Press { spread: 4.0 }.print(linear(solid)),
    }
  })

  with_inks(inks, () => {
    expect run_with("").exit_code == 0
    for (solid, step) in steps { expect largest_move("k{solid}") == step }
    expect run_with("--max-step 3").exit_code == 0
    for (solid, _) in steps { expect largest_move("k{solid}") == 3 }
  })
}

test "by default, solids may be 0.1 apart and no more" with scenarios {
  solid: Str = each("1.3", "1.3001")
  with_inks([one_level_dark("black", ["1.2", solid, "1.2"])], () => {
    expect run_with("").exit_code == if solid == "1.3" { 0 } else { 1 }
  })
}

test "a target file replaces the newsprint target" with scenarios {
  with_inks([one_level_dark("black")], () => {
    write_file("t.csv", "tint,area\n50,50\n")
    expect run_with("--target t.csv --max-step 10").exit_code == 0

    // 60% and 80% are each just past halfway between two plate values.
    expect plates_of("black") == [0, 0, 1, 1, 1, 2, 3, 3, 5, 6, 10]
    expect run_command("r.csv -c c.csv -t t.csv -o t.csv")
      == stopped(2, "t.csv: --out would overwrite this input")
  })
}

test "a target that falls, or isn't a number, is refused" with scenarios {
  row: Str = each("60,69", "NaN,80", "60,NaN", "inf,80")
  with_inks([one_level_dark("black")], () => {
    write_file("t.csv", "tint,area\n50,70\n{row}\n")
    expect run_with("--target t.csv")
      == stopped(2, "t.csv: a target has to rise from 0,0 to 100,100, with no tint twice")
  })
}

test "a target that's all but vertical is refused" with scenarios {
  with_inks([one_level_dark("black")], () => {
    write_file("t.csv", "tint,area\n1e-320,50\n")
    expect run_with("--target t.csv").exit_code == 2
  })
}

type Level = Int where 0 <= it <= 10
type Hundredths = Int where -100 <= it <= 500

// `odd` readings go on all three sheets, where screening can't remove them, or on just the first.
test "the written table keeps the rules, whatever the curve in use and the readings" (
  inner: [Level; 9],
  odd: List<(Level, Hundredths, Bool)>,
  max_step: MaxStep,
) with scenarios {
  in_use = [0] + inner.sorted().map(plate => Int(plate)) + [10]
  sheets = [1, 2, 3].map(sheet => Sheet {
    name: "{sheet}",
    patches: List.filled_by(11, level => {
      replaced =
        odd.first_items(3).first_where(((at, _, on_all)) => at == level and (on_all or sheet == 1))
      hundredths = if replaced is some((_, reading, _)) { reading } else { 20 + 10 * in_use[level] }
      Patch { level, density: DensityUnits.units(100 * hundredths) }
    }),
  })

  with_inks([Ink { name: "k", in_use: Curve(in_use), sheets }], () => {
    result = run_with("--max-step {max_step}")
    expect result.exit_code == if result.stdout.contains("NO NEW CURVE") { 1 } else { 0 }
    plates = plates_of("k")
    expect levels_of("k") == [0, 1, 2, 3, 4, 5, 6, 7, 8, 9, 10]
    expect plates.is_sorted() and plates[0] == 0 and plates[10] == 10
    for level, plate in plates { expect (plate - in_use[level]).abs() <= max_step }
    if result.exit_code == 1 { expect plates == in_use }
  })
}

type Run = steady | smudged | unsteady | unmeasured

table Scale | solid: Int | default_step: Int {
  twenty    | 20         | 1
  odd       | 41         | 3
  percent   | 100        | 5
  eight_bit | 255        | 13
}

data DrawnInk { scale: Scale, run: Run, bend: Level, gain: Level }

// It runs from much lighter than a straight curve to much darker.
fn DrawnInk.in_use(self) -> Curve {
  solid = @scale.solid
  Curve(List.filled_by(solid + 1, at => at + (@bend - 5) * at * (solid - at) / (6 * solid)))
}

fn DrawnInk.sheets(self, seed: u64) -> List<Sheet> {
  press = Press { spread: 1.0 + F64(@gain) / 4.0, noise: 0.005, seed }
  var sheets = press.print(@in_use(), steps: 10)
  match @run {
    :steady => {}
    :smudged => sheets[1].patches[4].density += 0.3
    :unsteady => sheets[1].patches[10].density += 0.3
    :unmeasured => sheets.clear()
  }

  sheets
}

// Puts the rows below a file's header in any order.
fn shuffle_rows(file: Str, edit rng: random.Rng) {
  text = read_file(file) else panic("it was written")
  var rows = text.lines()
  rng.shuffle(edit rows[1..])
  write_file(file, rows.join("\n") + "\n")
}

test "inks on different scales, with their rows mixed, each get the curve that they would alone" (
  drawn: [DrawnInk; 3],
  max_step: MaxStep?,
  seed: u64,
) with scenarios {
  if drawn.all(ink => ink.run is :unmeasured) { return }  // A file with no readings is bad input.
  names = ["k", "K", "k2"]
  options: Text = if max_step is some(step) { "--max-step {step}" } else { "" }
  inks = List.filled_by(3, at => {
    Ink { name: names[at], in_use: drawn[at].in_use(), sheets: drawn[at].sheets(seed +% u64(at)) }
  })

  with_inks(inks, () => {
    var rng = random.new(seed)
    for file in ["c.csv", "r.csv"] { shuffle_rows(file, edit rng) }
    is_any_refused = drawn.any(ink => ink.run is :unsteady | :unmeasured)
    expect run_with(options).exit_code == if is_any_refused { 1 } else { 0 }
    expect (read_file("o.csv") else "").lines().size == inks.sum(ink => ink.in_use.entries.size) + 1
    mixed = names.map(name => (plates_of(name), levels_of(name), errors_of(name)))

    for at, ink in drawn {
      (plates, levels, errors) = mixed[at]
      in_use = ink.in_use().entries
      expect levels == linear(ink.scale.solid).entries
      expect plates.is_sorted() and plates[0] == 0 and plates[ink.scale.solid] == ink.scale.solid
      for level, plate in plates {
        expect (plate - in_use[level]).abs() <= (max_step else ink.scale.default_step)
      }

      if ink.run is :unsteady | :unmeasured {
        expect plates == in_use and errors.is_blank()
        continue
      }

      write_inks([inks[at]])
      expect run_with(options).exit_code == 0
      expect (plates_of(names[at]), errors_of(names[at])) == (plates, errors)
    }
  })
}

test "an ink's name can hold a comma, a quote or a line break, and still be read back"
    with scenarios {
  cell = "\"red, \"\"warm\"\"\n485\""
  with_inks([one_level_dark(cell)], () => {
    expect run_with("").exit_code == 0
    inks = inputs.parse_curves(read_file("o.csv") else "")
    expect inks.map(ink => ink.name) == ["red, \"warm\"\n485"]
    expect inks[0].in_use.entries == [0, 1, 1, 2, 3, 4, 5, 6, 7, 8, 10]
  })
}

test "a row that repeats another still counts" with scenarios {
  var black = repeated("black", 10, dark_strip)
  black.sheets[1].patches.grow_by(2, Patch { level: 10, density: 1.25 })
  with_inks([black], () => {
    stdout = "black: NO NEW CURVE, because its solid density varies too much, from 1.1 to 1.25\n"
    expect run_with("") == CommandResult { exit_code: 1, stdout }
  })
}

test "sheets whose names differ only in case are different sheets" with scenarios {
  var black = varied("black", dark_strip, "1.1", ["1.1", "1.1", "1.1", "1.25"])
  for at, name in ["a", "b", "c", "A"] { black.sheets[at].name = name }
  with_inks([black], () => {
    stdout = "black: NO NEW CURVE, because its solid density varies too much, from 1.1 to 1.25\n"
    expect run_with("") == CommandResult { exit_code: 1, stdout }
  })
}
