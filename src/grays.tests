// Tests of gray balance (rules 11 to 13 and 16). Those that say `with scenarios` run the real main
// on a simulated machine, and the others call this module's functions.
import server/scenarios { CommandResult, read_file, write_file }
import ./corrections { Ink }
import ./densities { Density, DensityUnits }
import ./inks { MaxStep, measured, one_tint, outcome_of, printed, random_run, repeated }
import ./press { Press, linear }
import ./runs { gray_section, lines_of, plates_of, run_with, sections_of, with_inks }
import ./splines { Spline }
import ./targets { Target }

// An ink on a scale of 0 to 10, which prints about 7 points too dark in the midtones.
fn too_dark(name: Str) -> Ink {
  measured(name, linear(10), [
    "0.221 0.319 0.425 0.537 0.654 0.774 0.884 0.981 1.057 1.095 1.101",
    "0.223 0.324 0.422 0.54 0.659 0.778 0.888 0.991 1.066 1.097 1.105",
    "0.222 0.317 0.428 0.536 0.649 0.77 0.884 0.98 1.048 1.083 1.096",
  ])
}

// What the table has for an ink that was refused.
fn old_lines(ink: Ink) -> List<Text> {
  entries = ink.in_use.entries
  List.filled_by(entries.size, level => "{ink.name},{level},{entries[level]},")
}

fn expect_stopped(options: Str, message: Str) {
  result = run_with(options)
  expect result.exit_code == 2 and result.stdout == ""
  expect result.stderr.lines()[0] == "dotgain: {message}"
  expect read_file("o.csv") is none
}

test "a bad list of gray inks stops the run" with scenarios {
  inks = [too_dark("cyan"), too_dark("magenta")]
  with_inks(inks, () => {
    expect_stopped("--gray cyan,Magenta", "--gray: Magenta has no curve in use")
    expect_stopped("--gray cyan", "--gray: it needs two inks or more")
    expect_stopped("--gray 'cyan,magenta, cyan'", "--gray: cyan is named twice")
    for list in ["", "cyan,", ",cyan,magenta", "cyan, ,magenta", "cyan,magenta,"] {
      expect_stopped("--gray '{list}'", "--gray: a name can't be blank")
    }

    expect run_with("--gray ' magenta , cyan '").exit_code == 0
  })
}

test "gray inks on different scales stop the run" with scenarios {
  inks = [
    too_dark("cyan"),
    measured("magenta", linear(20), [
      "0.223 0.306 0.403 0.512 0.625 0.734 0.848 0.948 1.037 1.077 1.086",
      "0.218 0.313 0.408 0.511 0.622 0.733 0.846 0.948 1.03 1.083 1.096",
      "0.215 0.314 0.403 0.51 0.623 0.738 0.851 0.96 1.043 1.092 1.109",
    ]),
  ]

  with_inks(inks, () => {
    expect_stopped(
      "--gray cyan,magenta",
      "--gray: the inks have to be on one scale, but cyan runs to 10, and magenta to 20",
    )
  })
}

test "if one gray ink is refused, they all are" with scenarios {
  inks = [
    measured("cyan", linear(100), [
      "0.22 0.32 0.426 0.8 0.646 0.776 0.889 0.986 1.063 1.089 1.101",
      "0.22 0.316 0.424 0.541 0.658 0.777 0.887 0.985 1.063 1.094 1.107",
      "0.225 0.314 0.432 0.535 0.657 0.773 0.885 0.981 1.054 1.093 1.096",
    ]),
    measured("magenta", linear(100), [
      "0.222 0.321 0.427 0.538 0.652 0.765 0.879 0.979 1.054 1.083 1.089",
      "0.223 0.316 0.423 0.536 0.655 0.776 0.885 0.982 1.056 1.085 1.25",
      "0.217 0.322 0.435 0.536 0.656 0.776 0.887 0.984 1.052 1.088 1.091",
    ]),
    measured("yellow", linear(100), [
      "0.221 0.322 0.425 0.535 0.646 0.769 0.887 0.979 1.047 1.078 1.092",
      "0.221 0.32 0.427 0.539 0.659 0.78 0.897 0.987 1.062 1.1 1.112",
      "0.223 0.321 0.425 0.537 0.657 0.774 0.887 0.984 1.058 1.09 0.95",
    ]),
    measured("black", linear(100), [
      "0.216 0.316 0.431 0.534 0.653 0.772 0.881 0.988 1.056 1.097 1.101",
      "0.217 0.319 0.425 0.539 0.66 0.779 0.894 0.995 1.063 1.101 1.11",
      "0.219 0.319 0.426 0.54 0.658 0.78 0.887 0.991 1.063 1.098 1.11",
    ]),
  ]

  stdout = """
    cyan: NO NEW CURVE, because it prints gray with yellow, which got none
      left out: sheet 1, level 30, which read 84.9%

    magenta: NO NEW CURVE, because its solid density varies too much, from 1.089 to 1.25

    yellow: NO NEW CURVE, because its solid density varies too much, from 0.95 to 1.112

    black: new curve from 3 sheets
      tint  level  prints  gain  target     plate  error
       10%     10    23.8  13.8    21.0   10 -> 9    0.5
       20%     20    44.0  24.0    39.0  20 -> 17   -0.6
       30%     30    59.9  29.9    54.0  30 -> 26   -0.1
       40%     40    73.1  33.1    66.0  40 -> 35    0.9
       50%     50    83.2  33.2    76.0  50 -> 45    2.5
       60%     60    90.3  30.3    84.0  60 -> 55    3.0
       70%     70    95.5  25.5    90.0  70 -> 65    3.2
       80%     80    98.3  18.3    94.0  80 -> 75    3.1
       90%     90    99.7   9.7    98.0  90 -> 85    1.2
      error now: 4.6 points on average, 7.3 at worst (level 46)
      expected remaining error: 1.5 points on average, 3.4 at worst (level 75)
      the step held back 59 entries, so print and measure again with the new curve

    """

  with_inks(inks, () => {
    expect run_with("--gray cyan,yellow,magenta") == CommandResult { exit_code: 1, stdout }
    for ink in inks[..3] { expect lines_of(ink.name) == old_lines(ink) }
  })
}

test "a gray ink that wasn't measured holds the others back, and its name is made safe"
    with scenarios {
  with_inks([printed("c", 2.5), Ink { name: "m\u{1b}", in_use: linear(20) }], () => {
    result = run_with("--gray c,m\u{1b}")
    expect result.exit_code == 1 and not result.stdout.contains("\u{1b}")
    expect result.stdout.starts_with("c: NO NEW CURVE, because it prints gray with m")
  })
}

test "inks that print alike have no spread, and meet a limit of 0" with scenarios {
  inks = [too_dark("cyan"), too_dark("magenta")]
  stdout = """
    cyan: new curve from 3 sheets
      tint  level  prints  gain  target   plate  error
       10%      1    23.3  13.3    21.0  1 -> 1    2.3
       20%      2    43.0  23.0    39.0  2 -> 2    4.0
       30%      3    59.5  29.5    54.0  3 -> 3    5.5
       40%      4    72.6  32.6    66.0  4 -> 3   -6.5
       50%      5    82.9  32.9    76.0  5 -> 4   -3.4
       60%      6    90.2  30.2    84.0  6 -> 5   -1.1
       70%      7    95.3  25.3    90.0  7 -> 6    0.2
       80%      8    98.4  18.4    94.0  8 -> 7    1.3
       90%      9    99.7   9.7    98.0  9 -> 8    0.4
      error now: 3.9 points on average, 6.9 at worst (level 5)
      expected remaining error: 2.2 points on average, 6.5 at worst (level 4)

    magenta: new curve from 3 sheets
      tint  level  prints  gain  target   plate  error
       10%      1    23.3  13.3    21.0  1 -> 1    2.3
       20%      2    43.0  23.0    39.0  2 -> 2    4.0
       30%      3    59.5  29.5    54.0  3 -> 3    5.5
       40%      4    72.6  32.6    66.0  4 -> 3   -6.5
       50%      5    82.9  32.9    76.0  5 -> 4   -3.4
       60%      6    90.2  30.2    84.0  6 -> 5   -1.1
       70%      7    95.3  25.3    90.0  7 -> 6    0.2
       80%      8    98.4  18.4    94.0  8 -> 7    1.3
       90%      9    99.7   9.7    98.0  9 -> 8    0.4
      error now: 3.9 points on average, 6.9 at worst (level 5)
      expected remaining error: 2.2 points on average, 6.5 at worst (level 4)

    gray (cyan, magenta): in balance with the new curves
      spread now: none
      expected spread: none

    """

  with_inks(inks, () => {
    expect run_with("--gray cyan,magenta --max-gray-spread 0") == CommandResult { stdout }
  })
}

test "a refused ink that isn't gray decides the exit code, and the gray section stays"
    with scenarios {
  var unsteady = too_dark("black")
  unsteady.sheets[1].patches[10].density = 1.25
  inks = [
    measured("cyan", linear(20), [
      "0.22 0.302 0.393 0.499 0.596 0.71 0.827 0.931 1.033 1.088 1.106",
      "0.214 0.302 0.399 0.49 0.601 0.71 0.823 0.933 1.018 1.083 1.098",
      "0.218 0.304 0.396 0.495 0.601 0.708 0.815 0.926 1.014 1.073 1.091",
    ]),
    measured("magenta", linear(20), [
      "0.223 0.304 0.398 0.504 0.615 0.721 0.836 0.938 1.03 1.075 1.086",
      "0.218 0.31 0.402 0.503 0.612 0.721 0.834 0.937 1.023 1.081 1.096",
      "0.215 0.311 0.398 0.501 0.612 0.725 0.838 0.949 1.036 1.09 1.109",
    ]),
    measured("yellow", linear(20), [
      "0.221 0.283 0.351 0.422 0.506 0.598 0.697 0.815 0.926 1.04 1.112",
      "0.221 0.279 0.35 0.425 0.509 0.597 0.696 0.806 0.915 1.026 1.104",
      "0.219 0.28 0.355 0.425 0.513 0.595 0.704 0.808 0.924 1.042 1.104",
    ]),
    unsteady,
  ]

  stdout = """
    cyan: new curve from 3 sheets
      tint  level  prints  gain  target     plate  error
       10%      2    20.5  10.5    21.0    2 -> 2   -0.5
       20%      4    38.8  18.8    39.0    4 -> 4   -0.2
       30%      6    54.3  24.3    54.0    6 -> 6    0.3
       40%      8    67.4  27.4    66.0    8 -> 8    1.4
       50%     10    78.1  28.1    76.0  10 -> 10    2.1
       60%     12    86.5  26.5    84.0  12 -> 11   -1.4
       70%     14    92.8  22.8    90.0  14 -> 13   -0.1
       80%     16    97.1  17.1    94.0  16 -> 15    1.2
       90%     18    99.4   9.4    98.0  18 -> 17    0.5
      error now: 1.4 points on average, 3.1 at worst (level 15)
      expected remaining error: 0.7 points on average, 2.2 at worst (level 11)

    magenta: new curve from 3 sheets
      tint  level  prints  gain  target     plate  error
       10%      2    21.5  11.5    21.0    2 -> 2    0.5
       20%      4    39.2  19.2    39.0    4 -> 4    0.2
       30%      6    55.3  25.3    54.0    6 -> 6    1.3
       40%      8    68.8  28.8    66.0    8 -> 8    2.8
       50%     10    79.1  29.1    76.0   10 -> 9   -1.7
       60%     12    87.4  27.4    84.0  12 -> 11   -0.4
       70%     14    93.4  23.4    90.0  14 -> 13    0.7
       80%     16    97.4  17.4    94.0  16 -> 15    1.7
       90%     18    99.5   9.5    98.0  18 -> 17    0.7
      error now: 1.9 points on average, 3.6 at worst (level 15)
      expected remaining error: 1.0 points on average, 2.8 at worst (level 8)
      the step held back 3 entries, so print and measure again with the new curve

    yellow: new curve from 3 sheets
      tint  level  prints  gain  target     plate  error
       10%      2    14.9   4.9    21.0    2 -> 3    1.6
       20%      4    30.1  10.1    39.0    4 -> 5   -2.3
       30%      6    43.0  13.0    54.0    6 -> 7   -4.4
       40%      8    55.9  15.9    66.0    8 -> 9   -4.6
       50%     10    66.6  16.6    76.0  10 -> 11   -4.2
       60%     12    76.8  16.8    84.0  12 -> 13   -2.7
       70%     14    85.3  15.3    90.0  14 -> 15   -1.1
       80%     16    92.1  12.1    94.0  16 -> 17    1.0
       90%     18    97.4   7.4    98.0  18 -> 18   -0.6
      error now: 5.8 points on average, 11.0 at worst (level 6)
      expected remaining error: 2.2 points on average, 4.6 at worst (level 9)
      the step held back 9 entries, so print and measure again with the new curve

    black: NO NEW CURVE, because its solid density varies too much, from 1.096 to 1.25

    gray (cyan, magenta, yellow): OUT OF BALANCE with the new curves
      spread now: 12.9 points at worst (level 8), magenta over yellow
      expected spread: 7.4 points at worst (level 8), magenta over yellow

    """

  with_inks(inks, () => {
    expect run_with("--gray cyan,magenta,yellow") == CommandResult { exit_code: 1, stdout }

    // The shared aims would leave these inks further apart, so each was corrected alone.
    saved = read_file("o.csv")
    expect run_with("").exit_code == 1 and read_file("o.csv") == saved
  })
}

test "the limit is 5 points by default, is compared unrounded, and doesn't change the table"
    with scenarios {
  // These print 4.995 and 5.002 points darker than 0.7 does.
  density: Density = each(DensityUnits.units(7666), 0.7667)
  (exit_code, state) = if density == 0.7666 { (0, "in balance") } else { (4, "OUT OF BALANCE") }
  with_inks([one_tint("c", 0.7), one_tint("m", density)], () => {
    result = run_with("--gray c,m")
    expect result.exit_code == exit_code
    expect gray_section(result) == [
      "gray (c, m): {state} with the new curves",
      "  spread now: 5.0 points at worst (level 1), m over c",
      "  expected spread: 5.0 points at worst (level 1), m over c",
    ]

    saved = read_file("o.csv") else panic("no table was written")
    for (limit, code) in [("0", 4), ("4.99", 4), ("5.01", 0), ("100", 0)] {
      expect run_with("--gray c,m --max-gray-spread {limit}").exit_code == code
      expect read_file("o.csv") == saved
    }
  })
}

test "a spread that prints as none can still be over the limit" with scenarios {
  with_inks([one_tint("c", 0.7), one_tint("m", 0.7004)], () => {
    result = run_with("--gray c,m --max-gray-spread 0")
    expect result.exit_code == 4
    expect gray_section(result)[1..] == ["  spread now: none", "  expected spread: none"]
  })
}

test "a limit that's out of range, or has no gray inks, stops the run" with scenarios {
  with_inks([printed("c", 2.5), printed("m", 2.0)], () => {
    expect_stopped("--max-gray-spread 5", "--max-gray-spread needs --gray (see --help)")
    for limit in ["-0.1", "100.1", "NaN", "inf", "wide"] {
      result = run_with("--gray c,m --max-gray-spread {limit}")
      expect result.exit_code == 2 and result.stderr.contains("--max-gray-spread")
      expect read_file("o.csv") is none
    }
  })
}

test "a name can't put control characters in the gray section" with scenarios {
  with_inks([printed("c\u{1b}", 2.5), printed("m\u{1b}", 2.0)], () => {
    section = gray_section(run_with("--gray c\u{1b},m\u{1b}")).join("")
    expect section.contains(" over ") and not section.contains("\u{1b}")
  })
}

test "the other gray inks go to meet one that the step keeps too dark" with scenarios {
  inks = [
    measured("cyan", linear(100), [
      "0.22 0.336 0.46 0.598 0.72 0.847 0.959 1.035 1.092 1.104 1.106",
      "0.214 0.335 0.465 0.587 0.724 0.846 0.954 1.035 1.075 1.098 1.098",
      "0.218 0.338 0.462 0.592 0.723 0.843 0.945 1.027 1.071 1.089 1.091",
    ]),
    measured("magenta", linear(100), [
      "0.223 0.315 0.421 0.538 0.659 0.772 0.886 0.98 1.055 1.083 1.086",
      "0.218 0.321 0.426 0.537 0.656 0.771 0.885 0.98 1.049 1.089 1.096",
      "0.215 0.323 0.421 0.536 0.657 0.777 0.89 0.992 1.062 1.098 1.109",
    ]),
    measured("yellow", linear(100), [
      "0.221 0.301 0.388 0.478 0.58 0.688 0.799 0.917 1.011 1.083 1.112",
      "0.221 0.297 0.387 0.48 0.582 0.687 0.797 0.907 0.998 1.068 1.104",
      "0.219 0.297 0.391 0.48 0.587 0.685 0.806 0.91 1.009 1.085 1.104",
    ]),
    measured("black", linear(100), [
      "0.217 0.31 0.408 0.511 0.621 0.743 0.842 0.95 1.035 1.079 1.099",
      "0.222 0.313 0.405 0.509 0.614 0.727 0.849 0.952 1.035 1.081 1.094",
      "0.217 0.309 0.413 0.509 0.624 0.739 0.843 0.949 1.032 1.083 1.098",
    ]),
  ]

  stdout = """
    cyan: new curve from 3 sheets
      tint  level  prints  gain  target     plate  error
       10%     10    27.6  17.6    21.0   10 -> 7   -1.1
       20%     20    49.6  29.6    39.0  20 -> 15    0.3
       30%     30    66.6  36.6    54.0  30 -> 25    4.7
       40%     40    79.2  39.2    66.0  40 -> 35    7.4
       50%     50    88.0  38.0    76.0  50 -> 45    8.0
       60%     60    94.0  34.0    84.0  60 -> 55    7.3
       70%     70    97.5  27.5    90.0  70 -> 65    6.0
       80%     80    99.3  19.3    94.0  80 -> 75    4.6
       90%     90   100.0  10.0    98.0  90 -> 85    1.7
      error now: 8.0 points on average, 13.2 at worst (level 38)
      expected remaining error: 4.1 points on average, 8.0 at worst (level 50)
      the step held back 78 entries, so print and measure again with the new curve

    magenta: new curve from 3 sheets
      tint  level  prints  gain  target     plate  error
       10%     10    23.9  13.9    21.0   10 -> 9    0.7
       20%     20    43.2  23.2    39.0  20 -> 18    0.6
       30%     30    59.9  29.9    54.0  30 -> 29    4.4
       40%     40    73.3  33.3    66.0  40 -> 38    4.9
       50%     50    83.1  33.1    76.0  50 -> 47    4.5
       60%     60    90.5  30.5    84.0  60 -> 57    4.6
       70%     70    95.5  25.5    90.0  70 -> 67    4.2
       80%     80    98.5  18.5    94.0  80 -> 77    3.8
       90%     90    99.8   9.8    98.0  90 -> 89    1.7
      error now: 4.6 points on average, 7.3 at worst (level 43)
      expected remaining error: 2.9 points on average, 5.3 at worst (level 35)
      the step held back 60 entries, so print and measure again with the new curve

    yellow: new curve from 3 sheets
      tint  level  prints  gain  target     plate  error
       10%     10    18.9   8.9    21.0  10 -> 11   -0.3
       20%     20    36.9  16.9    39.0  20 -> 22    1.1
       30%     30    51.6  21.6    54.0  30 -> 35    4.6
       40%     40    65.1  25.1    66.0  40 -> 45    4.6
       50%     50    75.7  25.7    76.0  50 -> 55    4.4
       60%     60    84.7  24.7    84.0  60 -> 65    4.4
       70%     70    91.5  21.5    90.0  70 -> 75    4.1
       80%     80    96.1  16.1    94.0  80 -> 85    3.8
       90%     90    99.0   9.0    98.0  90 -> 95    1.7
      error now: 1.3 points on average, 2.4 at worst (level 28)
      expected remaining error: 2.8 points on average, 4.8 at worst (level 35)

    black: new curve from 3 sheets
      tint  level  prints  gain  target     plate  error
       10%     10    22.0  12.0    21.0  10 -> 10    1.0
       20%     20    40.8  20.8    39.0  20 -> 19    0.1
       30%     30    56.3  26.3    54.0  30 -> 28   -0.6
       40%     40    69.5  29.5    66.0  40 -> 37   -0.2
       50%     50    80.3  30.3    76.0  50 -> 46    0.3
       60%     60    88.0  28.0    84.0  60 -> 55    0.4
       70%     70    93.9  23.9    90.0  70 -> 65    1.2
       80%     80    97.6  17.6    94.0  80 -> 75    2.0
       90%     90    99.4   9.4    98.0  90 -> 85    0.7
      error now: 2.6 points on average, 4.3 at worst (level 51)
      expected remaining error: 0.6 points on average, 2.0 at worst (level 80)
      the step held back 37 entries, so print and measure again with the new curve

    gray (cyan, magenta, yellow): in balance with the new curves
      spread now: 15.0 points at worst (level 31), cyan over yellow
      expected spread: 3.7 points at worst (level 43), cyan over magenta
      balancing changed 161 entries

    """

  with_inks(inks, () => {
    expect run_with("--gray cyan,magenta,yellow") == CommandResult { stdout }
  })
}

test "they meet one that's kept too light, from any curves in use and toward any target"
    with scenarios {
  cyan = Curve([
    0, 0, 1, 1, 2, 3, 3, 4, 5, 6, 6, 7, 8, 9, 9, 10, 11, 12, 13, 14, 14, 15, 16, 17, 18, 19, 20, 21,
    22, 23, 24, 25, 25, 26, 27, 28, 29, 30, 31, 32, 33, 34, 35, 36, 37, 38, 39, 40, 41, 42, 44, 45,
    46, 47, 48, 49, 50, 51, 52, 53, 54, 55, 56, 57, 59, 60, 61, 62, 63, 64, 65, 66, 67, 69, 70, 71,
    72, 73, 74, 75, 77, 78, 79, 80, 81, 82, 83, 85, 86, 87, 88, 89, 90, 92, 93, 94, 95, 96, 98, 99,
    100,
  ])

  magenta = Curve([
    0, 1, 1, 2, 3, 4, 5, 5, 6, 7, 8, 9, 10, 11, 12, 12, 13, 14, 15, 16, 17, 18, 19, 20, 21, 22, 23,
    24, 25, 26, 27, 28, 29, 30, 31, 32, 33, 33, 34, 35, 36, 38, 39, 40, 41, 42, 43, 44, 45, 46, 47,
    48, 49, 50, 51, 52, 53, 54, 55, 56, 57, 58, 59, 60, 61, 62, 63, 64, 65, 66, 68, 69, 70, 71, 72,
    73, 74, 75, 76, 77, 78, 79, 80, 81, 83, 84, 85, 86, 87, 88, 89, 90, 91, 92, 93, 95, 96, 97, 98,
    99, 100,
  ])

  inks = [
    measured("cyan", cyan, [
      "0.216 0.26 0.314 0.381 0.455 0.553 0.653 0.765 0.899 1.026 1.101",
      "0.219 0.258 0.312 0.387 0.456 0.551 0.653 0.762 0.902 1.027 1.11",
      "0.214 0.257 0.309 0.388 0.457 0.553 0.645 0.765 0.9 1.021 1.105",
    ]),
    measured("magenta", magenta, [
      "0.214 0.272 0.338 0.417 0.495 0.595 0.7 0.814 0.935 1.04 1.103",
      "0.22 0.277 0.34 0.413 0.493 0.593 0.697 0.819 0.923 1.037 1.095",
      "0.214 0.279 0.341 0.425 0.494 0.599 0.7 0.823 0.936 1.047 1.112",
    ]),
    measured("yellow", linear(100), [
      "0.218 0.283 0.357 0.438 0.52 0.615 0.718 0.831 0.944 1.044 1.095",
      "0.223 0.285 0.358 0.438 0.523 0.614 0.716 0.829 0.943 1.035 1.089",
      "0.228 0.285 0.356 0.441 0.524 0.621 0.72 0.832 0.944 1.049 1.105",
    ]),
  ]

  stdout = """
    cyan: new curve from 3 sheets
      tint  level  prints  gain  target     plate  error
       10%     10    10.6   0.6    18.2   6 -> 10   -1.5
       20%     20    22.6   2.6    35.0  14 -> 18   -6.5
       30%     30    37.0   7.0    49.9  24 -> 28   -7.5
       40%     40    48.7   8.7    62.4  33 -> 37   -8.7
       50%     50    61.9  11.9    72.0  44 -> 48   -5.7
       60%     60    72.6  12.6    79.9  54 -> 58   -3.6
       70%     70    82.3  12.3    87.1  65 -> 69   -1.6
       80%     80    91.1  11.1    93.2  77 -> 80   -0.2
       90%     90    97.0   7.0    97.6  88 -> 90    0.0
      error now: 7.2 points on average, 14.2 at worst (level 32)
      expected remaining error: 3.5 points on average, 9.0 at worst (level 35)
      the step held back 69 entries, so print and measure again with the new curve

    magenta: new curve from 3 sheets
      tint  level  prints  gain  target     plate  error
       10%     10    14.8   4.8    18.2    8 -> 9   -1.8
       20%     20    28.5   8.5    35.0  17 -> 17   -6.5
       30%     30    42.8  12.8    49.9  27 -> 26   -8.5
       40%     40    54.3  14.3    62.4  36 -> 35   -9.3
       50%     50    67.0  17.0    72.0  47 -> 46   -6.1
       60%     60    77.1  17.1    79.9  57 -> 56   -3.7
       70%     70    86.2  16.2    87.1  68 -> 67   -1.6
       80%     80    92.8  12.8    93.2  78 -> 78   -0.4
       90%     90    97.7   7.7    97.6  89 -> 89    0.1
      error now: 3.4 points on average, 8.3 at worst (level 37)
      expected remaining error: 3.6 points on average, 9.5 at worst (level 37)
      the step held back 31 entries, so print and measure again with the new curve

    yellow: new curve from 3 sheets
      tint  level  prints  gain  target     plate  error
       10%     10    15.2   5.2    18.2  10 -> 11   -1.5
       20%     20    30.7  10.7    35.0  20 -> 19   -5.9
       30%     30    45.2  15.2    49.9  30 -> 28   -7.4
       40%     40    57.5  17.5    62.4  40 -> 37   -8.4
       50%     50    68.8  18.8    72.0  50 -> 47   -6.4
       60%     60    78.5  18.5    79.9  60 -> 58   -3.2
       70%     70    87.0  17.0    87.1  70 -> 68   -1.7
       80%     80    93.5  13.5    93.2  80 -> 79   -0.2
       90%     90    98.0   8.0    97.6  90 -> 89    0.1
      error now: 2.2 points on average, 4.9 at worst (level 38)
      expected remaining error: 3.5 points on average, 8.7 at worst (level 31)

    gray (yellow, cyan, magenta): in balance with the new curves
      spread now: 9.5 points at worst (level 32), yellow over cyan
      expected spread: 1.4 points at worst (level 14), magenta over cyan
      balancing changed 148 entries

    """

  with_inks(inks, () => {
    write_file("t.csv", "tint,area\n50,72\n")
    expect run_with("--gray 'yellow, cyan, magenta' --max-step 4 --target t.csv")
      == CommandResult { stdout }
  })
}

test "inks that can't meet are out of balance, and their table is still written" with scenarios {
  inks = [
    measured("cyan", linear(100), [
      "0.218 0.326 0.444 0.566 0.698 0.823 0.929 1.028 1.076 1.11 1.104",
      "0.216 0.331 0.446 0.567 0.696 0.817 0.922 1.008 1.064 1.09 1.095",
      "0.218 0.327 0.452 0.565 0.69 0.812 0.919 1.009 1.069 1.093 1.091",
    ]),
    measured("magenta", linear(100), [
      "0.218 0.277 0.349 0.415 0.5 0.588 0.691 0.796 0.919 1.024 1.093",
      "0.219 0.284 0.347 0.425 0.506 0.588 0.691 0.798 0.911 1.033 1.099",
      "0.22 0.28 0.35 0.427 0.499 0.592 0.688 0.798 0.918 1.028 1.102",
    ]),
    measured("yellow", linear(100), [
      "0.22 0.301 0.391 0.485 0.584 0.699 0.807 0.913 1.02 1.086 1.111",
      "0.225 0.305 0.387 0.482 0.591 0.695 0.802 0.913 1.012 1.091 1.11",
      "0.216 0.295 0.385 0.479 0.577 0.69 0.801 0.908 1.012 1.071 1.103",
    ]),
  ]

  stdout = """
    cyan: new curve from 3 sheets
      tint  level  prints  gain  target     plate  error
       10%     10    25.9  15.9    21.0   10 -> 8    0.1
       20%     20    47.4  27.4    39.0  20 -> 15   -1.7
       30%     30    63.6  33.6    54.0  30 -> 25    2.0
       40%     40    76.8  36.8    66.0  40 -> 35    4.7
       50%     50    86.3  36.3    76.0  50 -> 45    6.0
       60%     60    92.5  32.5    84.0  60 -> 55    5.7
       70%     70    96.8  26.8    90.0  70 -> 65    5.0
       80%     80    99.0  19.0    94.0  80 -> 75    4.1
       90%     90   100.0  10.0    98.0  90 -> 85    1.7
      error now: 6.6 points on average, 10.8 at worst (level 41)
      expected remaining error: 3.0 points on average, 6.1 at worst (level 53)
      the step held back 73 entries, so print and measure again with the new curve

    magenta: new curve from 3 sheets
      tint  level  prints  gain  target     plate  error
       10%     10    15.2   5.2    21.0  10 -> 14    0.1
       20%     20    29.7   9.7    39.0  20 -> 25   -2.4
       30%     30    43.1  13.1    54.0  30 -> 35   -4.8
       40%     40    55.1  15.1    66.0  40 -> 45   -5.3
       50%     50    66.1  16.1    76.0  50 -> 55   -4.6
       60%     60    76.3  16.3    84.0  60 -> 65   -3.3
       70%     70    84.8  14.8    90.0  70 -> 75   -1.3
       80%     80    92.1  12.1    94.0  80 -> 85    1.0
       90%     90    97.4   7.4    98.0  90 -> 95    0.9
      error now: 6.2 points on average, 11.1 at worst (level 34)
      expected remaining error: 2.4 points on average, 5.3 at worst (level 39)
      the step held back 58 entries, so print and measure again with the new curve

    yellow: new curve from 3 sheets
      tint  level  prints  gain  target     plate  error
       10%     10    19.3   9.3    21.0  10 -> 11    0.2
       20%     20    36.7  16.7    39.0  20 -> 21   -0.6
       30%     30    52.0  22.0    54.0  30 -> 31   -0.6
       40%     40    65.2  25.2    66.0  40 -> 41    0.4
       50%     50    76.3  26.3    76.0  50 -> 50    0.3
       60%     60    84.9  24.9    84.0  60 -> 59    0.1
       70%     70    91.5  21.5    90.0  70 -> 67   -0.3
       80%     80    96.4  16.4    94.0  80 -> 77    1.2
       90%     90    99.1   9.1    98.0  90 -> 90    1.1
      error now: 1.3 points on average, 2.5 at worst (level 79)
      expected remaining error: 0.5 points on average, 1.3 at worst (level 85)
      the step held back 1 entry, so print and measure again with the new curve

    gray (cyan, magenta, yellow): OUT OF BALANCE with the new curves
      spread now: 21.7 points at worst (level 39), cyan over magenta
      expected spread: 10.8 points at worst (level 47), cyan over magenta
      balancing changed 55 entries

    """

  with_inks(inks, () => {
    expect run_with("--gray cyan,magenta,yellow") == CommandResult { exit_code: 4, stdout }
    expect lines_of("cyan")[50] == "cyan,50,45,6.0"
  })
}

test "a float's error doesn't decide which end of a flat stretch an ink aims at" with scenarios {
  // Levels 70 and 80 read the same. The last digit of their mean depends on the number of sheets.
  flat = "0.22 0.33 0.44 0.56 0.68 0.8 0.92 1.01 1.01 1.09 1.1"
  inks = [
    repeated("c", 100, flat),
    repeated("m", 100, flat, sheets: each(3..=7)),
    repeated("y", 100, "0.22 0.3 0.39 0.48 0.58 0.69 0.8 0.91 1.01 1.08 1.1"),
  ]

  with_inks(inks, () => {
    expect gray_section(run_with("--gray c,m,y"))[3] == "  balancing changed 72 entries"
    expect lines_of("m") == lines_of("c").map(line => line.replace("c", "m"))
  })
}

test "one changed entry is counted in the singular" with scenarios {
  inks = [
    repeated("c", 20, "0.22 0.31 0.4 0.5 0.6 0.71 0.82 0.93 0.93 1.08 1.1"),
    repeated("y", 20, "0.22 0.3 0.39 0.48 0.58 0.69 0.8 0.91 1.01 1.08 1.1"),
  ]

  with_inks(inks, () => {
    expect gray_section(run_with("--gray c,y"))[3] == "  balancing changed 1 entry"
  })
}

test "if no ink may move, or each may go anywhere, balancing changes nothing" with scenarios {
  step = each(0, 100, 1 << 56)
  with_inks([printed("c", 3.0, solid_level: 100), printed("m", 1.5, solid_level: 100)], () => {
    expect run_with("--max-step {step}").exit_code == 0
    alone = read_file("o.csv")
    expect gray_section(run_with("--max-step {step} --gray c,m")).size == 3
    expect read_file("o.csv") == alone
  })
}

// In this test and the next, yellow prints nothing up to plate 6.
test "the gray inks don't go to blank paper to meet one that drops its dots" with scenarios {
  cyan = """
    0.22 0.235 0.251 0.266 0.282 0.298 0.315 0.331 0.348 0.365 0.383 0.4 0.418 0.437 0.455 0.474
    0.493 0.512 0.532 0.552 0.572 0.593 0.614 0.635 0.656 0.677 0.699 0.721 0.743 0.765 0.787 0.81
    0.832 0.854 0.876 0.898 0.919 0.94 0.96 0.98 0.998 1.016 1.032 1.047 1.061 1.072 1.082 1.09
    1.095 1.099 1.1
    """

  yellow = """
    0.22 0.22 0.22 0.22 0.236 0.253 0.269 0.286 0.303 0.321 0.339 0.357 0.375 0.394 0.413 0.432
    0.452 0.472 0.492 0.513 0.534 0.555 0.577 0.598 0.621 0.643 0.666 0.689 0.712 0.735 0.759 0.783
    0.806 0.83 0.854 0.877 0.9 0.923 0.945 0.966 0.987 1.006 1.024 1.041 1.056 1.069 1.08 1.089
    1.095 1.099 1.1
    """

  stdout = """
    cyan: new curve from 3 sheets
      tint  level  prints  gain  target     plate  error
       10%     10    18.9   8.9    21.0   10 -> 8   -5.7
       20%     20    36.0  16.0    39.0  20 -> 18   -6.3
       30%     30    51.0  21.0    54.0  30 -> 28   -5.9
       40%     40    64.0  24.0    66.0  40 -> 38   -4.4
       50%     50    75.0  25.0    76.0  50 -> 49   -2.0
       60%     60    84.0  24.0    84.0  60 -> 59   -0.8
       70%     70    91.0  21.0    90.0  70 -> 68   -0.2
       80%     80    96.0  16.0    94.0  80 -> 78    1.2
       90%     90    99.0   9.0    98.0  90 -> 88    0.6
      error now: 1.5 points on average, 3.2 at worst (level 24)
      expected remaining error: 2.8 points on average, 6.3 at worst (level 20)
      the step held back 26 entries, so print and measure again with the new curve

    yellow: new curve from 3 sheets
      tint  level  prints  gain  target     plate  error
       10%     10     8.4  -1.6    21.0  10 -> 12   -8.7
       20%     20    27.6   7.6    39.0  20 -> 22   -7.8
       30%     30    44.5  14.5    54.0  30 -> 32   -6.3
       40%     40    59.3  19.3    66.0  40 -> 42   -4.1
       50%     50    71.7  21.7    76.0  50 -> 52   -2.1
       60%     60    81.9  21.9    84.0  60 -> 62   -0.3
       70%     70    89.8  19.8    90.0  70 -> 70   -0.2
       80%     80    95.5  15.5    94.0  80 -> 79    1.0
       90%     90    98.9   8.9    98.0  90 -> 89    0.6
      error now: 5.2 points on average, 13.5 at worst (level 7)
      expected remaining error: 3.4 points on average, 9.3 at worst (level 5)
      the step held back 79 entries, so print and measure again with the new curve

    gray (cyan, yellow): in balance with the new curves
      spread now: 11.9 points at worst (level 7), cyan over yellow
      expected spread: 4.4 points at worst (level 5), cyan over yellow
      balancing changed 84 entries

    """

  with_inks([repeated("cyan", 100, cyan), repeated("yellow", 100, yellow)], () => {
    expect run_with("--gray cyan,yellow --max-step 2") == CommandResult { stdout }
    expect plates_of("cyan")[..6] == [0, 1, 1, 2, 2, 3]
    expect plates_of("yellow")[..6] == [0, 3, 4, 5, 6, 7]
  })
}

test "highlights that are already blank move toward plate values that print" with scenarios {
  cyan_curve = Curve([
    0, 0, 0, 1, 3, 4, 6, 7, 8, 10, 11, 12, 13, 14, 15, 17, 18, 19, 20, 21, 22, 23, 24, 25, 26, 27,
    28, 29, 30, 31, 32, 33, 34, 35, 36, 37, 38, 39, 40, 41, 42, 43, 44, 44, 45, 46, 47, 48, 49, 50,
    51, 52, 53, 54, 55, 56, 56, 57, 58, 59, 60, 61, 62, 63, 63, 64, 65, 66, 67, 67, 68, 69, 70, 70,
    71, 72, 73, 73, 74, 75, 76, 77, 78, 79, 80, 81, 82, 83, 84, 85, 86, 87, 88, 89, 90, 91, 93, 94,
    95, 97, 100,
  ])

  yellow_curve = Curve([
    0, 0, 0, 3, 6, 8, 10, 11, 13, 15, 16, 17, 18, 20, 21, 22, 23, 24, 25, 26, 27, 28, 29, 30, 30,
    31, 32, 33, 34, 35, 36, 37, 38, 39, 40, 41, 42, 43, 43, 44, 45, 46, 47, 48, 49, 50, 50, 51, 52,
    53, 54, 55, 56, 57, 57, 58, 59, 60, 61, 62, 62, 63, 64, 65, 66, 66, 67, 68, 69, 69, 70, 71, 72,
    72, 73, 74, 74, 75, 76, 76, 77, 78, 79, 80, 81, 82, 83, 84, 85, 86, 87, 88, 89, 90, 91, 92, 93,
    94, 95, 97, 100,
  ])

  cyan = """
    0.22 0.22 0.243 0.266 0.282 0.306 0.323 0.34 0.365 0.383 0.4 0.418 0.437 0.455 0.474 0.493 0.512
    0.532 0.552 0.572 0.593 0.614 0.624 0.645 0.667 0.688 0.71 0.732 0.743 0.765 0.787 0.81 0.821
    0.843 0.865 0.876 0.898 0.909 0.93 0.94 0.96 0.98 0.998 1.016 1.032 1.047 1.061 1.072 1.086
    1.093 1.1
    """

  yellow = """
    0.22 0.22 0.22 0.253 0.278 0.303 0.321 0.348 0.366 0.385 0.403 0.423 0.432 0.452 0.472 0.492
    0.513 0.534 0.555 0.566 0.587 0.61 0.632 0.643 0.666 0.689 0.712 0.724 0.747 0.771 0.783 0.806
    0.83 0.842 0.865 0.877 0.9 0.912 0.923 0.945 0.956 0.977 0.997 1.015 1.033 1.048 1.062 1.075
    1.084 1.092 1.1
    """

  inks = [
    measured("cyan", cyan_curve, [cyan, cyan, cyan]),
    measured("yellow", yellow_curve, [yellow, yellow, yellow]),
  ]

  stdout = """
    cyan: new curve from 3 sheets
      tint  level  prints  gain  target     plate  error
       10%     10    20.7  10.7    21.0  11 -> 11   -0.3
       20%     20    39.1  19.1    39.0  22 -> 22    0.1
       30%     30    53.8  23.8    54.0  32 -> 32   -0.2
       40%     40    66.4  26.4    66.0  42 -> 42    0.4
       50%     50    76.0  26.0    76.0  51 -> 51    0.0
       60%     60    84.0  24.0    84.0  60 -> 60    0.0
       70%     70    89.8  19.8    90.0  68 -> 68   -0.2
       80%     80    94.2  14.2    94.0  76 -> 76    0.2
       90%     90    98.0   8.0    98.0  86 -> 86    0.0
      error now: 0.4 points on average, 4.6 at worst (level 3)
      expected remaining error: 0.3 points on average, 2.8 at worst (level 4)

    yellow: new curve from 3 sheets
      tint  level  prints  gain  target     plate  error
       10%     10    20.0  10.0    21.0  16 -> 16   -1.0
       20%     20    39.6  19.6    39.0  27 -> 27    0.6
       30%     30    53.6  23.6    54.0  36 -> 36   -0.4
       40%     40    65.7  25.7    66.0  45 -> 45   -0.3
       50%     50    76.1  26.1    76.0  54 -> 54    0.1
       60%     60    83.7  23.7    84.0  62 -> 62   -0.3
       70%     70    89.8  19.8    90.0  70 -> 70   -0.2
       80%     80    94.0  14.0    94.0  77 -> 77    0.0
       90%     90    98.1   8.1    98.0  87 -> 87    0.1
      error now: 0.7 points on average, 8.8 at worst (level 4)
      expected remaining error: 0.5 points on average, 6.6 at worst (level 3)
      the step held back 5 entries, so print and measure again with the new curve

    gray (cyan, yellow): in balance with the new curves
      spread now: 5.9 points at worst (level 4), cyan over yellow
      expected spread: 4.0 points at worst (level 3), cyan over yellow
      balancing changed 7 entries

    """

  with_inks(inks, () => {
    expect run_with("--gray cyan,yellow --max-step 2") == CommandResult { stdout }
    expect plates_of("cyan")[..6] == [0, 1, 1, 2, 3, 5]
    expect plates_of("yellow")[..6] == [0, 2, 2, 5, 8, 10]
  })
}

test "where an ink can only reach blank paper, the aim is 2%, or the target if that's lighter" {
  inks = [0.0, 0.05].map(dropout => {
    ink = Ink {
      name: "k",
      in_use: linear(255),
      sheets: Press { dot_gain: 2.0, dropout }.print(linear(255), 255),
    }

    own = InkResult { ink, outcome: outcome_of(ink.in_use, ink.sheets, max_step: 2) }
    GrayInk { in_use: ink.in_use, correction: correction_of(own) }
  })

  wanted = Target.newsprint().areas(255)
  expect wanted[2] < 2.0 < wanted[3]
  expect shared_aims(inks)[..5] == [0.0, wanted[1], wanted[2], 2.0, 2.0]
}

type DroppedPlates = Int where 0 <= it <= 12
type SmallStep = Int where 1 <= it <= 5
type NearTargetGainTenths = Int where 18 <= it <= 26

test "however many dots a gray ink drops, repeated runs get every tint to print, in balance" (
  dropped: DroppedPlates,
  max_step: SmallStep,
  gain: NearTargetGainTenths,
) {
  names: List<Text> = ["c", "y"]
  cyan = Press { dot_gain: F64(gain) / 10.0, solids: [1.1, 1.1, 1.1] }
  presses = [cyan, Press { ..cyan, dropout: F64(dropped) / 100.0 }]
  var in_use = [linear(100), linear(100)]

  // That's enough runs for the step to cross the dropped dots, and two more.
  for _ in 0..dropped.ceil_div(max_step) + 2 {
    alone = List.filled_by(2, at => {
      ink = Ink { name: names[at], in_use: in_use[at], sheets: presses[at].print(in_use[at], 100) }
      InkResult { ink, outcome: outcome_of(ink.in_use, ink.sheets, max_step) }
    })

    for at, own in together(alone, names) { in_use[at] = correction_of(own).curve }
    expect cyan.true_area(in_use[0], 1) > 0.0
  }

  for level in 1..100 {
    yellow_area = presses[1].true_area(in_use[1], level)
    expect yellow_area > 0.0 and (yellow_area - cyan.true_area(in_use[0], level)).abs() < 5.0
  }
}

test "gray inks are refused together, and the others are as they'd be without --gray" (
  seed: u64,
  step: MaxStep,
) with scenarios {
  (inks, names) = random_run(seed)
  with_inks(inks, () => {
    alone = sections_of(run_with("--max-step {step}"))
    lines_alone = inks.map(ink => lines_of(ink.name))
    cause = names.first_where(name => alone.any(part => part.starts_with("{name}: NO NEW CURVE")))

    result = run_with("--max-step {step} --gray {names.join(",")}")
    parts = sections_of(result)
    expect gray_section(result).is_empty() == (cause is not none)
    expect (result.exit_code == 1) == alone.any(part => part.contains("NO NEW CURVE"))
    for at, ink in inks {
      if not names.has(ink.name) or alone[at].contains("NO NEW CURVE") {
        expect parts[at] == alone[at] and lines_of(ink.name) == lines_alone[at]
      } else if cause is some(other) {
        expect parts[at].lines()[0]
          == "{ink.name}: NO NEW CURVE, because it prints gray with {other}, which got none"
        expect parts[at].cut_text("left out").1 == alone[at].cut_text("left out").1
        expect lines_of(ink.name) == old_lines(ink)
      } else {
        for same in ["new curve from", "error now", "the step held back", "left out"] {
          expect parts[at].lines().filter(line => line.contains(same))
            == alone[at].lines().filter(line => line.contains(same))
        }
      }
    }
  })
}

// A slow model of balancing. It takes each ink's fit, and its entries alone, from the program.
data ModelInk { in_use: List<Int>, fit: Spline, entries: List<Int> }

fn ModelInk.area(self, plate: Int) -> F64 { @fit.at(F64(plate.clamp(0, @in_use.size - 1))) }

fn model_aim(inks: [ModelInk], level: Int, target: F64, step: Int) -> F64 {
  light_ends = inks.map(ink => ink.area(ink.in_use[level] - step)).sorted_by(area => area)
  dark_ends = inks.map(ink => ink.area(ink.in_use[level] + step)).sorted_by(area => area)
  aim = [target, light_ends[inks.size - 1], dark_ends[0]].sorted_by(area => area)[1]
  floor = if target < 2.0 { target } else { 2.0 }
  if aim < floor { floor } else { aim }
}

fn ModelInk.toward(self, aims: [F64], step: Int) -> ModelInk {
  solid_level = @in_use.size - 1
  inverted = aims.map(aim => @fit.inverse(aim - 1e-12))
  var entries: List<Int> = [0]
  for level in 1..solid_level {
    radius = min(solid_level / 20, min(level - 1, solid_level - 1 - level))
    plate = inverted[level - radius..level + radius + 1].sum() / F64(2 * radius + 1)
    below = plate.to_int() else panic("it's a number")
    is_up = @area(below + 1) - @fit.at(plate) < @fit.at(plate) - @area(below)
    rounded = if is_up { below + 1 } else { below }
    entries.push(rounded.clamp(@in_use[level] - step, @in_use[level] + step))
  }

  ModelInk { ..self, entries: entries + [solid_level] }
}

fn model_spread(inks: [ModelInk]) -> F64 {
  var widest = 0.0
  for dark in inks {
    for light in inks {
      for level, plate in dark.entries {
        widest = max(widest, dark.area(plate) - light.area(light.entries[level]))
      }
    }
  }

  widest
}

// Returns none if the ink is refused.
fn model_ink(ink: Ink, max_step: Size) -> ModelInk? {
  :corrected(alone) = outcome_of(ink.in_use, ink.sheets, max_step).verdict else return none
  ModelInk { in_use: ink.in_use.entries, fit: alone.response, entries: alone.curve.entries }
}

test "the table and the gray section agree with a slow model" (seed: u64, step: MaxStep)
    with scenarios {
  (inks, names) = random_run(seed)
  alone = names.filter_map(name => model_ink(try inks.first_where(ink => ink.name == name), step))
  if alone.size < names.size { return }  // The test above covers refusals.

  wanted = Target.newsprint().areas(inks[0].in_use.solid_level())
  aims = List.filled_by(wanted.size, level => model_aim(alone, level, wanted[level], step))
  var written = alone.map(ink => ink.toward(aims, step))
  if model_spread(written) > model_spread(alone) + 1e-9 { written = alone }

  with_inks(inks, () => {
    section = gray_section(run_with("--max-step {step} --gray {names.join(",")}"))
    var changed = 0
    for at, ink in written {
      lines = lines_of(names[at])
      for level, plate in ink.entries {
        error = (ink.area(plate) - wanted[level]).round_to(1) + 0.0
        expect lines[level] == "{names[at]},{level},{plate},{error.to_fixed(1)}"
        if plate != alone[at].entries[level] { changed += 1 }
      }
    }

    spread = model_spread(written)
    expect section[0].contains("OUT OF BALANCE") == (spread > 5.0)
    expect section[2].words().list()[2] == if spread < 0.05 { "none" } else { spread.to_fixed(1) }
    if changed == 0 {
      expect section.size == 3
    } else {
      expect section[3].starts_with("  balancing changed {changed} entr")
    }
  })
}
