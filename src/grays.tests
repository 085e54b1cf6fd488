// These tests run the real main with --gray, on a simulated machine.
import server/scenarios { CommandResult, read_file, run_command, write_file }
import ./corrections { Ink }
import ./curves { Curve }
import ./densities { DensityUnits, Patch, Sheet }
import ./main
import ./press { Press, linear }

// Each of `strips` has one sheet's densities, at every tenth of the scale.
fn measured(name: Str, in_use: Curve, strips: [Str]) -> Ink {
  sheets = List.filled_by(strips.size, at => {
    readings = strips[at].words().list()
    patches = List.filled_by(11, tenth => Patch {
      level: tenth * in_use.solid_level() / 10,
      density: DensityUnits.read(readings[tenth]) else panic("a reading is a number"),
    })

    Sheet { name: "{at + 1}", patches }
  })

  Ink { name, in_use, sheets }
}

// An ink from a clean run of the simulated press.
fn printed(name: Str, spread: F64, solid: Int = 20) -> Ink {
  Ink { name, in_use: linear(solid), sheets: Press { spread }.print(linear(solid), steps: 10) }
}

fn with_inks(inks: [Ink], scene: fn()) {
  var plates = "ink,level,plate\n", readings = "sheet,ink,level,density\n"
  for ink in inks {
    for level, plate in ink.in_use.entries { plates.add("{ink.name},{level},{plate}\n") }
    for sheet in ink.sheets {
      for patch in sheet.patches {
        readings.add("{sheet.name},{ink.name},{patch.level},{patch.density.text()}\n")
      }
    }
  }

  scenarios.run(main.main, autostart: false, files: [("c.csv", plates), ("r.csv", readings)], scene)
}

fn run_with(options: Str) -> CommandResult {
  run_command("r.csv --curves c.csv --out o.csv {options}")
}

// One ink's lines of the new table.
fn lines_of(name: Str) -> List<Text> {
  saved = read_file("o.csv") else panic("no table was written")
  saved.lines().filter(line => line.starts_with("{name},")).map(line => copy line)
}

// What the table has for an ink that was refused.
fn old_lines(ink: Ink) -> List<Text> {
  entries = ink.in_use.entries
  List.filled_by(entries.size, level => "{ink.name},{level},{entries[level]},")
}

fn expect_stopped(options: Str, message: Str) {
  result = run_with(options)
  expect result.exit_code == 2 and result.stdout == ""
  expect result.stderr.lines()[0] == "dotgain: {message}"
  expect read_file("o.csv") is none
}

test "a bad list of gray inks stops the run" with scenarios {
  inks = [
    measured("cyan", linear(10), [
      "0.221 0.319 0.425 0.537 0.654 0.774 0.884 0.981 1.057 1.095 1.101",
      "0.223 0.324 0.422 0.54 0.659 0.778 0.888 0.991 1.066 1.097 1.105",
      "0.222 0.317 0.428 0.536 0.649 0.77 0.884 0.98 1.048 1.083 1.096",
    ]),
    measured("magenta", linear(10), [
      "0.221 0.319 0.425 0.537 0.654 0.774 0.884 0.981 1.057 1.095 1.101",
      "0.223 0.324 0.422 0.54 0.659 0.778 0.888 0.991 1.066 1.097 1.105",
      "0.222 0.317 0.428 0.536 0.649 0.77 0.884 0.98 1.048 1.083 1.096",
    ]),
  ]

  with_inks(inks, () => {
    expect_stopped("--gray cyan,Magenta", "--gray: Magenta has no curve in use")
    expect_stopped("--gray cyan", "--gray: it needs two inks or more")
    expect_stopped("--gray 'cyan,magenta, cyan'", "--gray: cyan is named twice")
    for list in ["", "cyan,", ",cyan,magenta", "cyan, ,magenta", "cyan,magenta,"] {
      expect_stopped("--gray '{list}'", "--gray: a name can't be blank")
    }

    expect run_with("--gray ' magenta , cyan '").exit_code == 0
  })
}

test "gray inks on different scales stop the run" with scenarios {
  inks = [
    measured("cyan", linear(10), [
      "0.221 0.319 0.425 0.537 0.654 0.774 0.884 0.981 1.057 1.095 1.101",
      "0.223 0.324 0.422 0.54 0.659 0.778 0.888 0.991 1.066 1.097 1.105",
      "0.222 0.317 0.428 0.536 0.649 0.77 0.884 0.98 1.048 1.083 1.096",
    ]),
    measured("magenta", linear(20), [
      "0.223 0.306 0.403 0.512 0.625 0.734 0.848 0.948 1.037 1.077 1.086",
      "0.218 0.313 0.408 0.511 0.622 0.733 0.846 0.948 1.03 1.083 1.096",
      "0.215 0.314 0.403 0.51 0.623 0.738 0.851 0.96 1.043 1.092 1.109",
    ]),
  ]

  with_inks(inks, () => {
    expect_stopped(
      "--gray cyan,magenta",
      "--gray: the inks have to be on one scale, but cyan runs to 10, and magenta to 20",
    )
  })
}

test "if one gray ink is refused, they all are" with scenarios {
  inks = [
    measured("cyan", linear(100), [
      "0.22 0.32 0.426 0.8 0.646 0.776 0.889 0.986 1.063 1.089 1.101",
      "0.22 0.316 0.424 0.541 0.658 0.777 0.887 0.985 1.063 1.094 1.107",
      "0.225 0.314 0.432 0.535 0.657 0.773 0.885 0.981 1.054 1.093 1.096",
    ]),
    measured("magenta", linear(100), [
      "0.222 0.321 0.427 0.538 0.652 0.765 0.879 0.979 1.054 1.083 1.089",
      "0.223 0.316 0.423 0.536 0.655 0.776 0.885 0.982 1.056 1.085 1.25",
      "0.217 0.322 0.435 0.536 0.656 0.776 0.887 0.984 1.052 1.088 1.091",
    ]),
    measured("yellow", linear(100), [
      "0.221 0.322 0.425 0.535 0.646 0.769 0.887 0.979 1.047 1.078 1.092",
      "0.221 0.32 0.427 0.539 0.659 0.78 0.897 0.987 1.062 1.1 1.112",
      "0.223 0.321 0.425 0.537 0.657 0.774 0.887 0.984 1.058 1.09 0.95",
    ]),
    measured("black", linear(100), [
      "0.216 0.316 0.431 0.534 0.653 0.772 0.881 0.988 1.056 1.097 1.101",
      "0.217 0.319 0.425 0.539 0.66 0.779 0.894 0.995 1.063 1.101 1.11",
      "0.219 0.319 0.426 0.54 0.658 0.78 0.887 0.991 1.063 1.098 1.11",
    ]),
  ]

  stdout = """
    cyan: NO NEW CURVE, because it prints gray with yellow, which got none
      left out: sheet 1, level 30, which read 84.9%

    magenta: NO NEW CURVE, because its solid density varies too much, from 1.089 to 1.25

    yellow: NO NEW CURVE, because its solid density varies too much, from 0.95 to 1.112

    black: new curve from 3 sheets
      tint  level  prints  gain  target     plate  error
       10%     10    23.8  13.8    21.0   10 -> 9    0.5
       20%     20    44.0  24.0    39.0  20 -> 17   -0.6
       30%     30    59.9  29.9    54.0  30 -> 26   -0.1
       40%     40    73.1  33.1    66.0  40 -> 35    0.9
       50%     50    83.2  33.2    76.0  50 -> 45    2.5
       60%     60    90.3  30.3    84.0  60 -> 55    3.0
       70%     70    95.5  25.5    90.0  70 -> 65    3.2
       80%     80    98.3  18.3    94.0  80 -> 75    3.1
       90%     90    99.7   9.7    98.0  90 -> 85    1.2
      error now: 4.6 points on average, 7.3 at worst (level 46)
      expected remaining error: 1.5 points on average, 3.4 at worst (level 75)
      the step held back 59 entries, so print and measure again with the new curve

    """

  with_inks(inks, () => {
    expect run_with("--gray cyan,yellow,magenta") == CommandResult { exit_code: 1, stdout }
    for ink in inks[..3] { expect lines_of(ink.name) == old_lines(ink) }
  })
}

test "a gray ink that wasn't measured holds the others back, and its name is made safe"
    with scenarios {
  with_inks([printed("c", 2.5), Ink { name: "m\u{1b}", in_use: linear(20) }], () => {
    result = run_with("--gray c,m\u{1b}")
    expect result.exit_code == 1 and not result.stdout.contains("\u{1b}")
    expect result.stdout.starts_with("c: NO NEW CURVE, because it prints gray with m")
  })
}
