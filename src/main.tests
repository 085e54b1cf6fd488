// Tests of the command as a whole, on a simulated machine: its options and exit codes, the written
// table (rules 1 to 4) and its files (rule 7). Each other rule is tested beside its own module.
import random
import server/scenarios { CommandResult, check_all_or_nothing, read_file, run_command, write_file }
import ./curves { Curve }
import ./densities { Patch, Sheet }
import ./inks { MaxStep, dark_strip, measured, one_level_dark, repeated }
import ./press { Press, linear }
import ./runs { command, errors_of, levels_of, plates_of, run_with, stopped, with_inks, write_inks }

test "a press that prints one level too dark is moved back by one" with scenarios {
  with_inks([one_level_dark("black")], () => {
    expect run_with("").exit_code == 0
    expect (read_file("o.csv") else "").starts_with(
      "ink,level,plate,expected_error\nblack,0,0,0.0\n"
    )
    expect levels_of("black") == [0, 1, 2, 3, 4, 5, 6, 7, 8, 9, 10]
    expect plates_of("black") == [0, 1, 1, 2, 3, 4, 5, 6, 7, 8, 10]
    expect errors_of("black") == "0.0 18.0 0.0 0.0 0.0 0.0 0.0 0.0 0.0 0.0 0.0"
  })
}

test "with a step of 0 nothing moves, and the whole error remains" with scenarios {
  with_inks([one_level_dark("black")], () => {
    expect run_with("--max-step 0").exit_code == 0
    expect plates_of("black") == [0, 1, 2, 3, 4, 5, 6, 7, 8, 9, 10]
    expect errors_of("black") == "0.0 18.0 15.0 12.0 10.0 8.0 6.0 4.0 4.0 0.9 0.0"
  })
}

test "an input is never overwritten" with scenarios {
  input: Str = each("c.csv", "r.csv")
  with_inks([one_level_dark("black")], () => {
    before = read_file(input)
    expect run_command("r.csv -c c.csv -o ./{input}")
      == stopped(2, "{input}: --out would overwrite this input")
    expect read_file(input) == before
  })
}

test "bad input or a bad option writes no table" with scenarios {
  with_inks([one_level_dark("black")], () => {
    expect run_command("x -c c.csv -o o.csv") == stopped(2, "x: no such file or folder")
    for option in ["--max-step -1", "--max-solid-spread -0.1", "--tolerance 0", "--tolerance 50"] {
      expect run_with(option).exit_code == 2
    }

    write_file("r.csv", "sheet,ink,level,density\n1,black,40,0.5\n")
    expect run_with("") == stopped(2, "r.csv: a level of black has to be from 0 to 10, on line 2")
    expect read_file("o.csv") is none
  })
}

// Checks that a run stops with `message`, writes no table, and leaves its inputs as they were.
fn expect_no_change(arguments: Str, message: Str) {
  files = ["c.csv", "r.csv", "t.csv"]
  contents = files.map(file => read_file(file))
  expect run_command(arguments) == stopped(2, message)
  expect files.map(file => read_file(file)) == contents and read_file("o.csv") is none
}

test "a run that stops writes no table, and leaves its inputs as they were" with scenarios {
  with_inks([repeated("black", 10, dark_strip)], () => {
    expect_no_change(
      "r.csv --curves c.csv --out ./c.csv",
      "c.csv: --out would overwrite this input",
    )

    write_file("t.csv", "tint,area\n40,66\n60,64\n")
    expect_no_change(
      "{command} --target t.csv",
      "t.csv: a target has to rise from 0,0 to 100,100, with no tint twice",
    )

    straight = read_file("c.csv") else panic("it was written")
    write_file("c.csv", straight.replace("black,6,6", "black,6,4"))
    expect_no_change(command, "c.csv: the curve for black is wrong: it decreases at level 6")
  })
}

test "a table that can't be saved isn't reported as made" with scenarios {
  with_inks([one_level_dark("black")], () => {
    expect run_command("r.csv -c c.csv -o missing/o.csv")
      == stopped(3, "missing/o.csv: no such file or folder")
  })
}

test "whatever fails, the table is the old one or the new one" with scenarios {
  with_inks([one_level_dark("black")], () => {
    write_file("o.csv", "an earlier table")
    check_all_or_nothing(command)
  })
}

// How far the new table has moved a straight curve, at most.
fn largest_move(ink: Str) -> Int {
  var largest = 0
  for level, plate in plates_of(ink) { largest = max(largest, (plate - level).abs()) }
  largest
}

test "the default step is 5% of each ink's own scale, rounded up" with scenarios {
  // The press gains so much that every ink wants to move further than that.
  steps = [(20, 1), (21, 2), (100, 5), (101, 6), (255, 13), (1023, 52)]
  inks = steps.map(((solid_level, _)) => {
    Ink {
      name: "k{solid_level}",
      in_use: linear(solid_level),
      sheets: Press { dot_gain: 4.0 }.print(linear(solid_level)),
    }
  })

  with_inks(inks, () => {
    expect run_with("").exit_code == 0
    for (solid_level, step) in steps { expect largest_move("k{solid_level}") == step }
    expect run_with("--max-step 3").exit_code == 0
    for (solid_level, _) in steps { expect largest_move("k{solid_level}") == 3 }
  })
}

test "wider limits let in solids and a tint that the defaults wouldn't" with scenarios {
  var black = measured("black", linear(255), [
    "0.222 0.324 0.428 0.541 0.65 0.76 0.862 0.952 1.014 1.036 1.039",
    "0.223 0.322 0.431 0.549 0.724 0.795 0.901 0.998 1.066 1.093 1.098",
    "0.217 0.33 0.448 0.56 0.688 0.821 0.941 1.05 1.123 1.161 1.165",
    "0.213 0.321 0.436 0.561 0.678 0.795 0.916 0.807 1.079 1.11 1.117",
  ])

  // These patches are at the level that's nearest to each tenth of the scale.
  for edit sheet in black.sheets {
    for step, edit patch in sheet.patches { patch.level = (255 * step + 5) / 10 }
  }

  stdout = """
    black: new curve from 4 sheets
      tint  level  prints  gain  target       plate  error
       10%     26    24.8  14.6    21.4    26 -> 22   -0.1
       20%     51    45.2  25.2    39.0    51 -> 43    0.2
       30%     77    61.7  31.5    54.3    77 -> 65    0.2
       40%    102    75.6  35.6    66.0   102 -> 89    2.9
       50%    128    84.3  34.1    76.2  128 -> 115    4.2
       60%    153    91.3  31.3    84.0  153 -> 140    3.9
       70%    179    96.1  25.9    90.1  179 -> 166    3.9
       80%    204    98.8  18.8    94.0  204 -> 191    3.6
       90%    230    99.8   9.6    98.1  230 -> 217    1.4
      error now: 5.5 points on average, 9.6 at worst (level 101)
      expected remaining error: 2.1 points on average, 4.3 at worst (level 119)
      the step held back 171 entries, so print and measure again with the new curve
      left out: sheet 4, level 179, which read 84.9%

    """

  with_inks([black], () => {
    expect run_with("--max-solid-spread 0.15 --tolerance 8") == CommandResult { stdout }
  })
}

test "a target file replaces the newsprint target" with scenarios {
  with_inks([one_level_dark("black")], () => {
    write_file("t.csv", "tint,area\n50,50\n")
    expect run_with("--target t.csv --max-step 10").exit_code == 0

    // 60% and 80% are each just past halfway between two plate values.
    expect plates_of("black") == [0, 0, 1, 1, 1, 2, 3, 3, 5, 6, 10]
    expect run_command("r.csv -c c.csv -t t.csv -o t.csv")
      == stopped(2, "t.csv: --out would overwrite this input")
  })
}

type Level = Int where 0 <= it <= 10
type Hundredths = Int where -100 <= it <= 500

// `odd` readings go on all three sheets, where screening can't remove them, or on just the first.
test "the written table keeps the rules, whatever the curve in use and the readings" (
  inner: [Level; 9],
  odd: List<(Level, Hundredths, Bool)>,
  max_step: MaxStep,
) with scenarios {
  in_use = [0] + inner.sorted().map(plate => Int(plate)) + [10]
  sheets = [1, 2, 3].map(sheet => Sheet {
    name: "{sheet}",
    patches: List.filled_by(11, level => {
      replaced =
        odd.first_items(3).first_where(((at, _, on_all)) => at == level and (on_all or sheet == 1))
      hundredths = if replaced is some((_, reading, _)) { reading } else { 20 + 10 * in_use[level] }
      Patch { level, density: DensityUnits.units(100 * hundredths) }
    }),
  })

  with_inks([Ink { name: "k", in_use: Curve(in_use), sheets }], () => {
    result = run_with("--max-step {max_step}")
    expect result.exit_code == if result.stdout.contains("NO NEW CURVE") { 1 } else { 0 }
    plates = plates_of("k")
    expect levels_of("k") == [0, 1, 2, 3, 4, 5, 6, 7, 8, 9, 10]
    expect plates.is_sorted() and plates[0] == 0 and plates[10] == 10
    for level, plate in plates { expect (plate - in_use[level]).abs() <= max_step }
    if result.exit_code == 1 { expect plates == in_use }
  })
}

type Run = steady | smudged | unsteady | unmeasured

table Scale | solid_level: Int | default_step: Int {
  twenty    | 20               | 1
  odd       | 41               | 3
  percent   | 100              | 5
  eight_bit | 255              | 13
}

data DrawnInk { scale: Scale, run: Run, bend: Level, gain: Level }

// It runs from much lighter than a straight curve to much darker.
fn DrawnInk.in_use(self) -> Curve {
  solid_level = @scale.solid_level
  Curve(
    List.filled_by(
      solid_level + 1,
      at => at + (@bend - 5) * at * (solid_level - at) / (6 * solid_level),
    )
  )
}

fn DrawnInk.sheets(self, seed: u64) -> List<Sheet> {
  press = Press { dot_gain: 1.0 + F64(@gain) / 4.0, noise: 0.005, seed }
  var sheets = press.print(@in_use(), steps: 10)
  match @run {
    :steady => {}
    :smudged => sheets[1].patches[4].density += 0.3
    :unsteady => sheets[1].patches[10].density += 0.3
    :unmeasured => sheets.clear()
  }

  sheets
}

// Puts the rows below a file's header in any order.
fn shuffle_rows(file: Str, edit rng: random.Rng) {
  text = read_file(file) else panic("it was written")
  var rows = text.lines()
  rng.shuffle(edit rows[1..])
  write_file(file, rows.join("\n") + "\n")
}

test "inks on different scales, with their rows mixed, each get the curve that they would alone" (
  drawn: [DrawnInk; 3],
  max_step: MaxStep?,
  seed: u64,
) with scenarios {
  if drawn.all(ink => ink.run is :unmeasured) { return }  // A file with no readings is bad input.
  names = ["k", "K", "k2"]
  options: Text = if max_step is some(step) { "--max-step {step}" } else { "" }
  inks = List.filled_by(3, at => {
    Ink { name: names[at], in_use: drawn[at].in_use(), sheets: drawn[at].sheets(seed +% u64(at)) }
  })

  with_inks(inks, () => {
    var rng = random.new(seed)
    for file in ["c.csv", "r.csv"] { shuffle_rows(file, edit rng) }
    is_any_refused = drawn.any(ink => ink.run is :unsteady | :unmeasured)
    expect run_with(options).exit_code == if is_any_refused { 1 } else { 0 }
    expect (read_file("o.csv") else "").lines().size == inks.sum(ink => ink.in_use.entries.size) + 1
    mixed = names.map(name => (plates_of(name), levels_of(name), errors_of(name)))

    for at, ink in drawn {
      (plates, levels, errors) = mixed[at]
      in_use = ink.in_use().entries
      expect levels == linear(ink.scale.solid_level).entries
      expect plates.is_sorted()
        and plates[0] == 0
        and plates[ink.scale.solid_level] == ink.scale.solid_level
      for level, plate in plates {
        expect (plate - in_use[level]).abs() <= (max_step else ink.scale.default_step)
      }

      if ink.run is :unsteady | :unmeasured {
        expect plates == in_use and errors.is_blank()
        continue
      }

      write_inks([inks[at]])
      expect run_with(options).exit_code == 0
      expect (plates_of(names[at]), errors_of(names[at])) == (plates, errors)
    }
  })
}

const readme: [u8] = embed "../README.md"
const example_curves: [u8] = embed "../examples/curves.csv"
const example_strips: [u8] = embed "../examples/strips.csv"
const example_next_strips: [u8] = embed "../examples/next_strips.csv"

// Checks that README.md shows a command, and the whole of its report.
fn expect_as_in_readme(arguments: Str, exit_code: Int) {
  result = run_command(arguments)
  shown = result.stdout.lines().map(line => if line.is_empty() { "\n" } else { "    {line}\n" })
  expect result.exit_code == exit_code
  expect readme.contains("    out/dotgain {arguments}\n")
    and readme.contains(":\n\n{shown.join("")}\n")
}

test "the two rounds in README.md run as shown" with scenarios {
  files: List<(Str, [u8])> = [
    ("examples/curves.csv", example_curves),
    ("examples/strips.csv", example_strips),
    ("examples/next_strips.csv", example_next_strips),
    ("out/dotgain", ""),
  ]

  scenarios.run(main, autostart: false, files: files, () => {
    expect_as_in_readme("examples/strips.csv --curves examples/curves.csv --out out/first.csv", 1)
    expect_as_in_readme(
      "examples/next_strips.csv --curves out/first.csv --out out/second.csv --good-enough 3",
      0,
    )
  })
}
