// Tests of keeping a curve (rules 14, 15 and 17, and rule 11 for inks that are good enough). They
// run the real main with --good-enough, on a simulated machine.
import server/scenarios { CommandResult, read_file, write_file }
import ./corrections { Ink }
import ./curves { Curve }
import ./densities { Density }
import ./inks { MaxStep, measured, one_tint, outcome_of, printed, random_run, repeated }
import ./press { Press, linear }
import ./runs {
  errors_of, gray_section, has_old_entries, lines_of, plates_of, run_with, sections_of, with_inks,
}
import ./targets { Target }

// A curve that has settled on a press with about 30 points of gain.
fn settled() -> Curve {
  Curve([
    0, 1, 2, 3, 4, 5, 6, 7, 8, 9, 10, 11, 12, 13, 13, 14, 15, 16, 17, 18, 19, 20, 21, 22, 23, 24,
    25, 26, 27, 28, 28, 29, 30, 31, 32, 33, 34, 35, 35, 36, 37, 38, 39, 40, 41, 42, 42, 43, 44, 45,
    46, 47, 48, 49, 49, 50, 51, 52, 53, 54, 55, 55, 56, 57, 58, 59, 60, 61, 61, 62, 63, 64, 64, 65,
    66, 66, 67, 68, 69, 69, 70, 71, 72, 73, 74, 75, 77, 78, 79, 80, 81, 83, 84, 85, 86, 88, 89, 91,
    92, 95, 100,
  ])
}

test "an ink that's good enough keeps its curve, and one that isn't is corrected" with scenarios {
  cyan = Curve([
    0, 1, 2, 3, 5, 6, 7, 8, 9, 10, 11, 13, 14, 15, 16, 17, 18, 19, 20, 21, 22, 24, 25, 26, 27, 28,
    29, 30, 31, 32, 33, 34, 35, 36, 37, 38, 39, 40, 41, 42, 43, 44, 45, 45, 46, 47, 48, 49, 50, 51,
    52, 53, 54, 55, 56, 57, 58, 58, 59, 60, 61, 62, 63, 64, 65, 65, 66, 67, 68, 69, 69, 70, 71, 72,
    72, 73, 74, 74, 75, 76, 76, 77, 78, 79, 80, 81, 82, 84, 85, 86, 87, 88, 89, 90, 91, 92, 93, 94,
    95, 97, 100,
  ])

  inks = [
    measured("cyan", cyan, [
      "0.225 0.31 0.414 0.535 0.65 0.742 0.845 0.923 0.997 1.055 1.074",
      "0.217 0.32 0.422 0.534 0.645 0.741 0.842 0.923 0.987 1.065 1.092",
      "0.212 0.322 0.415 0.532 0.647 0.751 0.853 0.945 1.009 1.084 1.119",
    ]),
    measured("black", settled(), [
      "0.222 0.311 0.399 0.485 0.586 0.69 0.793 0.896 0.96 1.058 1.124",
      "0.221 0.304 0.396 0.488 0.589 0.686 0.787 0.878 0.939 1.031 1.106",
      "0.219 0.306 0.404 0.489 0.598 0.685 0.803 0.883 0.956 1.059 1.109",
      "0.231 0.305 0.399 0.491 0.595 0.693 0.798 0.894 0.964 1.057 1.115",
    ]),
  ]

  stdout = """
    cyan: new curve from 3 sheets
      tint  level  prints  gain  target     plate  error
       10%     10    23.6  13.6    21.0  11 -> 10    0.6
       20%     20    42.4  22.4    39.0  22 -> 20    0.1
       30%     30    59.6  29.6    54.0  33 -> 29   -0.4
       40%     40    72.4  32.4    66.0  43 -> 38    0.4
       50%     50    81.0  31.0    76.0  52 -> 47    0.5
       60%     60    88.2  28.2    84.0  61 -> 56    0.4
       70%     70    93.0  23.0    90.0  69 -> 64    0.1
       80%     80    96.2  16.2    94.0  76 -> 71    0.0
       90%     90    99.0   9.0    98.0  87 -> 82    0.0
      error now: 3.5 points on average, 6.4 at worst (level 40)
      expected remaining error: 0.3 points on average, 0.9 at worst (level 64)
      the step held back 23 entries, so print and measure again with the new curve

    black: keeps its curve, good enough on 4 sheets
      tint  level  prints  gain  target     plate  error
       10%     10    20.0  10.0    21.0  10 -> 10   -1.0
       20%     20    38.3  18.3    39.0  19 -> 19   -0.7
       30%     30    52.4  22.4    54.0  28 -> 28   -1.6
       40%     40    65.7  25.7    66.0  37 -> 37   -0.3
       50%     50    75.5  25.5    76.0  46 -> 46   -0.5
       60%     60    84.0  24.0    84.0  55 -> 55    0.0
       70%     70    89.9  19.9    90.0  63 -> 63   -0.1
       80%     80    93.5  13.5    94.0  70 -> 70   -0.5
       90%     90    97.7   7.7    98.0  81 -> 81   -0.3
      error now: 0.5 points on average, 2.3 at worst (level 14)

    """

  with_inks(inks, () => {
    expect run_with("--good-enough 2.5") == CommandResult { stdout }
    expect has_old_entries(inks[1]) and not has_old_entries(inks[0])
    expect lines_of("black")[14] == "black,14,13,-2.3"
  })
}

test "the worst error is compared unrounded" with scenarios {
  inks = [
    measured("black", settled(), [
      "0.224 0.317 0.398 0.494 0.589 0.693 0.796 0.88 0.959 1.038 1.102",
      "0.223 0.308 0.407 0.488 0.585 0.693 0.793 0.876 0.954 1.036 1.078",
      "0.226 0.306 0.404 0.497 0.591 0.694 0.789 0.882 0.953 1.043 1.106",
    ]),
    measured("blue", settled(), [
      "0.219 0.308 0.4 0.486 0.584 0.69 0.79 0.871 0.947 1.025 1.073",
      "0.22 0.311 0.401 0.496 0.588 0.702 0.803 0.885 0.956 1.05 1.098",
      "0.225 0.304 0.397 0.494 0.587 0.689 0.799 0.877 0.947 1.033 1.085",
    ]),
  ]

  stdout = """
    black: new curve from 3 sheets
      tint  level  prints  gain  target     plate  error
       10%     10    20.8  10.8    21.0  10 -> 10   -0.2
       20%     20    39.0  19.0    39.0  19 -> 19    0.0
       30%     30    53.3  23.3    54.0  28 -> 28   -0.7
       40%     40    65.6  25.6    66.0  37 -> 37   -0.4
       50%     50    76.3  26.3    76.0  46 -> 46    0.3
       60%     60    84.3  24.3    84.0  55 -> 55    0.3
       70%     70    90.0  20.0    90.0  63 -> 63    0.0
       80%     80    94.1  14.1    94.0  70 -> 70    0.1
       90%     90    97.9   7.9    98.0  81 -> 82    0.0
      error now: 0.3 points on average, 1.5 at worst (level 14)
      expected remaining error: 0.2 points on average, 1.0 at worst (level 16)

    blue: keeps its curve, good enough on 3 sheets
      tint  level  prints  gain  target     plate  error
       10%     10    20.9  10.9    21.0  10 -> 10   -0.1
       20%     20    39.0  19.0    39.0  19 -> 19    0.0
       30%     30    53.7  23.7    54.0  28 -> 28   -0.3
       40%     40    65.9  25.9    66.0  37 -> 37   -0.1
       50%     50    76.8  26.8    76.0  46 -> 46    0.8
       60%     60    85.1  25.1    84.0  55 -> 55    1.1
       70%     70    90.3  20.3    90.0  63 -> 63    0.3
       80%     80    94.2  14.2    94.0  70 -> 70    0.2
       90%     90    98.1   8.1    98.0  81 -> 81    0.1
      error now: 0.4 points on average, 1.5 at worst (level 14)

    """

  with_inks(inks, () => {
    expect run_with("--good-enough 1.5") == CommandResult { stdout }
  })
}

test "a kept ink's report names a gap and a smudge, and no entries held back" with scenarios {
  black = measured("black", linear(20), [
    "0.22 0.274 0.352 0.426 - - 0.694 0.801 0.927 1.044 1.106",
    "0.224 0.284 0.349 0.687 - - 0.702 0.822 0.929 1.035 1.109",
    "0.23 0.281 0.353 0.429 - - 0.7 0.811 0.925 1.048 1.1",
    "0.221 0.283 0.342 0.423 - - 0.709 0.821 0.946 1.06 1.114",
  ])

  stdout = """
    black: keeps its curve, good enough on 4 sheets
      tint  level  prints  gain  target     plate  error
       10%      2    14.1   4.1    16.6    2 -> 2   -2.5
       20%      4    28.8   8.8    31.9    4 -> 4   -3.1
       30%      6    42.8  12.8    45.9    6 -> 6   -3.0
       40%      8    55.1  15.1    58.9    8 -> 8   -3.8
       50%     10    66.5  16.5    70.0  10 -> 10   -3.5
       60%     12    76.7  16.7    79.3  12 -> 12   -2.5
       70%     14    85.5  15.5    87.0  14 -> 14   -1.5
       80%     16    92.5  12.5    92.6  16 -> 16   -0.1
       90%     18    97.7   7.7    97.0  18 -> 18    0.7
      error now: 2.0 points on average, 3.8 at worst (level 9)
      no usable patch between levels 6 and 12, so the error there may be larger
      left out: sheet 2, level 6, which read 75.5%

    """

  with_inks([black], () => {
    write_file("t.csv", "tint,area\n25,39\n50,70\n75,90\n")
    expect run_with("--good-enough 4 --max-step 0 --target t.csv") == CommandResult { stdout }
  })
}

test "an ink that's refused is still refused, however close it prints" with scenarios {
  inks = [
    measured("magenta", settled(), [
      "0.222 0.305 0.388 0.48 0.574 0.665 0.759 0.836 0.902 0.972 1.015",
      "0.221 0.31 0.398 0.487 0.586 0.688 0.79 0.883 0.951 1.043 1.102",
      "0.218 0.312 0.403 0.499 0.602 0.715 0.817 0.918 1.0 1.101 1.173",
    ]),
    measured("black", settled(), [
      "0.224 0.316 0.396 0.491 0.585 0.688 0.79 0.875 0.955 1.035 1.102",
      "0.223 0.307 0.405 0.485 0.581 0.688 0.787 0.871 0.95 1.033 1.078",
      "0.226 0.305 0.402 0.494 0.587 0.69 0.783 0.877 0.948 1.041 1.106",
    ]),
  ]

  stdout = """
    magenta: NO NEW CURVE, because its solid density varies too much, from 1.015 to 1.173

    black: keeps its curve, good enough on 3 sheets
      tint  level  prints  gain  target     plate  error
       10%     10    20.5  10.5    21.0  10 -> 10   -0.5
       20%     20    38.6  18.6    39.0  19 -> 19   -0.4
       30%     30    52.9  22.9    54.0  28 -> 28   -1.1
       40%     40    65.1  25.1    66.0  37 -> 37   -0.9
       50%     50    75.9  25.9    76.0  46 -> 46   -0.1
       60%     60    83.9  23.9    84.0  55 -> 55   -0.1
       70%     70    89.7  19.7    90.0  63 -> 63   -0.3
       80%     80    93.9  13.9    94.0  70 -> 70   -0.1
       90%     90    97.7   7.7    98.0  81 -> 81   -0.3
      error now: 0.4 points on average, 1.8 at worst (level 14)

    """

  with_inks(inks, () => {
    expect run_with("--good-enough {each(2, 100)}") == CommandResult { exit_code: 1, stdout }
    expect errors_of("magenta").is_blank()
  })
}

// Its level 9 prints solid, which is exactly 2 points too dark.
fn two_points_out() -> Ink {
  repeated("black", 10, "0.22 0.31 0.402 0.498 0.594 0.694 0.794 0.898 0.976 1.1 1.1")
}

test "an ink that's at the limit, or within a billionth of it, keeps its curve" with scenarios {
  stdout = """
    black: keeps its curve, good enough on 3 sheets
      tint  level  prints  gain  target   plate  error
       10%      1    21.6  11.6    21.0  1 -> 1    0.6
       20%      2    39.4  19.4    39.0  2 -> 2    0.4
       30%      3    54.5  24.5    54.0  3 -> 3    0.5
       40%      4    66.5  26.5    66.0  4 -> 4    0.5
       50%      5    76.5  26.5    76.0  5 -> 5    0.5
       60%      6    84.5  24.5    84.0  6 -> 6    0.5
       70%      7    91.0  21.0    90.0  7 -> 7    1.0
       80%      8    95.0  15.0    94.0  8 -> 8    1.0
       90%      9   100.0  10.0    98.0  9 -> 9    2.0
      error now: 0.6 points on average, 2.0 at worst (level 9)

    """

  with_inks([two_points_out()], () => {
    expect run_with("--good-enough {each("2", "1.9999999995")}") == CommandResult { stdout }
    expect errors_of("black") == "0.0 0.6 0.4 0.5 0.5 0.5 0.5 1.0 1.0 2.0 0.0"
  })
}

test "an ink that's just over the limit gets a new curve, even if it's the same" with scenarios {
  stdout = """
    black: new curve from 3 sheets
      tint  level  prints  gain  target   plate  error
       10%      1    21.6  11.6    21.0  1 -> 1    0.6
       20%      2    39.4  19.4    39.0  2 -> 2    0.4
       30%      3    54.5  24.5    54.0  3 -> 3    0.5
       40%      4    66.5  26.5    66.0  4 -> 4    0.5
       50%      5    76.5  26.5    76.0  5 -> 5    0.5
       60%      6    84.5  24.5    84.0  6 -> 6    0.5
       70%      7    91.0  21.0    90.0  7 -> 7    1.0
       80%      8    95.0  15.0    94.0  8 -> 8    1.0
       90%      9   100.0  10.0    98.0  9 -> 9    2.0
      error now: 0.6 points on average, 2.0 at worst (level 9)
      expected remaining error: 0.6 points on average, 2.0 at worst (level 9)

    """

  with_inks([two_points_out()], () => {
    limit: Str = each("1.99", "1.999999998", "0")
    expect run_with("--good-enough {limit}") == CommandResult { stdout }
  })
}

test "a limit that isn't from 0 to 100 stops the run" with scenarios {
  with_inks([two_points_out()], () => {
    for limit in ["100.5", "-0.1", "NaN", "inf", "close", "''", ""] {
      result = run_with("--good-enough {limit}")
      expect result.exit_code == 2 and result.stdout == ""
      expect result.stderr.lines()[0].contains("--good-enough")
      expect read_file("o.csv") is none
    }
  })
}

// The first line of each ink's report.
fn verdicts(result: CommandResult) -> List<Text> {
  lines = result.stdout.lines().filter(line => line.contains(": ") and not line.starts_with(" "))
  lines.filter(line => not line.starts_with("gray (")).map(line => copy line)
}

// At worst, these print about 3, 2.6 and 11 points from the target.
fn two_close_and_one_dark() -> List<Ink> {
  [printed("c", 2.0, 100), printed("m", 2.1, 100), printed("y", 2.9, 100)]
}

test "gray inks that are all good enough keep their curves, whatever another ink needs"
    with scenarios {
  inks = two_close_and_one_dark()
  with_inks(inks, () => {
    result = run_with("--good-enough 4 --gray m,c")
    expect result.exit_code == 0
    expect verdicts(result) == [
      "c: keeps its curve, good enough on 5 sheets",
      "m: keeps its curve, good enough on 5 sheets",
      "y: new curve from 5 sheets",
    ]

    expect inks.map(has_old_entries) == [true, true, false]
    expect gray_section(result) == [
      "gray (m, c): in balance with the curves in use",
      "  spread now: 1.8 points at worst (level 39), m over c",
    ]
  })
}

test "if one gray ink isn't good enough, they all get the curves that they would without the option"
    with scenarios {
  inks = two_close_and_one_dark()
  with_inks(inks, () => {
    without = run_with("--gray c,m,y")
    saved = read_file("o.csv")
    expect run_with("--good-enough 4 --gray c,m,y") == without and read_file("o.csv") == saved
    expect not inks.any(has_old_entries)
  })
}

test "a gray ink that's good enough gets a new curve with one that isn't, and black keeps its own"
    with scenarios {
  in_use = Curve([
    0, 1, 2, 3, 4, 5, 6, 7, 8, 9, 10, 11, 12, 13, 14, 15, 16, 17, 18, 19, 20, 21, 22, 23, 24, 25,
    26, 27, 28, 29, 30, 31, 32, 33, 34, 34, 35, 36, 37, 38, 39, 40, 41, 42, 43, 43, 44, 45, 46, 47,
    48, 49, 50, 51, 52, 52, 53, 54, 55, 56, 57, 58, 58, 59, 60, 61, 62, 63, 64, 64, 65, 66, 67, 67,
    68, 69, 69, 70, 71, 72, 72, 73, 74, 75, 76, 78, 79, 80, 81, 82, 83, 84, 85, 87, 88, 89, 90, 92,
    94, 96, 100,
  ])

  inks = [
    measured("cyan", in_use, [
      "0.222 0.307 0.391 0.499 0.589 0.691 0.789 0.877 0.95 1.035 1.091",
      "0.217 0.302 0.395 0.495 0.592 0.688 0.792 0.887 0.952 1.048 1.106",
      "0.221 0.306 0.394 0.496 0.592 0.693 0.792 0.885 0.949 1.047 1.107",
    ]),
    measured("yellow", in_use, [
      "0.225 0.297 0.381 0.473 0.548 0.647 0.741 0.823 0.909 1.012 1.097",
      "0.223 0.295 0.381 0.472 0.56 0.65 0.743 0.831 0.907 1.016 1.099",
      "0.22 0.3 0.378 0.471 0.555 0.649 0.741 0.834 0.914 1.022 1.106",
    ]),
    measured("black", in_use, [
      "0.215 0.309 0.398 0.493 0.596 0.687 0.791 0.879 0.954 1.052 1.116",
      "0.217 0.305 0.397 0.501 0.591 0.689 0.791 0.884 0.958 1.053 1.108",
      "0.214 0.304 0.395 0.502 0.591 0.691 0.787 0.883 0.953 1.055 1.111",
    ]),
  ]

  stdout = """
    cyan: new curve from 3 sheets
      tint  level  prints  gain  target     plate  error
       10%     10    20.5  10.5    21.0  10 -> 10   -0.5
       20%     20    37.9  17.9    39.0  20 -> 21    0.6
       30%     30    54.2  24.2    54.0  30 -> 30    0.2
       40%     40    66.1  26.1    66.0  39 -> 39    0.1
       50%     50    76.2  26.2    76.0  48 -> 48    0.2
       60%     60    84.2  24.2    84.0  57 -> 57    0.2
       70%     70    90.1  20.1    90.0  65 -> 65    0.1
       80%     80    93.7  13.7    94.0  72 -> 73    0.2
       90%     90    97.8   7.8    98.0  83 -> 84    0.0
      error now: 0.3 points on average, 1.1 at worst (level 19)
      expected remaining error: 0.3 points on average, 0.9 at worst (level 22)

    yellow: new curve from 3 sheets
      tint  level  prints  gain  target     plate  error
       10%     10    18.2   8.2    21.0  10 -> 12    0.7
       20%     20    35.0  15.0    39.0  20 -> 22   -0.8
       30%     30    50.3  20.3    54.0  30 -> 33    0.3
       40%     40    61.6  21.6    66.0  39 -> 43    0.4
       50%     50    72.0  22.0    76.0  48 -> 52   -0.1
       60%     60    80.4  20.4    84.0  57 -> 61   -0.3
       70%     70    86.8  16.8    90.0  65 -> 69   -0.3
       80%     80    91.6  11.6    94.0  72 -> 77    0.3
       90%     90    96.7   6.7    98.0  83 -> 87   -0.2
      error now: 3.0 points on average, 4.9 at worst (level 45)
      expected remaining error: 0.3 points on average, 0.8 at worst (level 9)

    black: keeps its curve, good enough on 3 sheets
      tint  level  prints  gain  target     plate  error
       10%     10    21.6  11.6    21.0  10 -> 10    0.6
       20%     20    39.1  19.1    39.0  20 -> 20    0.1
       30%     30    54.9  24.9    54.0  30 -> 30    0.9
       40%     40    66.5  26.5    66.0  39 -> 39    0.5
       50%     50    76.1  26.1    76.0  48 -> 48    0.1
       60%     60    84.0  24.0    84.0  57 -> 57    0.0
       70%     70    89.9  19.9    90.0  65 -> 65   -0.1
       80%     80    93.7  13.7    94.0  72 -> 72   -0.3
       90%     90    97.9   7.9    98.0  83 -> 83   -0.1
      error now: 0.3 points on average, 1.2 at worst (level 34)

    gray (cyan, yellow): in balance with the new curves
      spread now: 4.6 points at worst (level 40), cyan over yellow
      expected spread: 1.7 points at worst (level 22), yellow over cyan

    """

  with_inks(inks, () => {
    expect run_with("--gray cyan,yellow --good-enough 2.5") == CommandResult { stdout }
    expect inks.map(has_old_entries) == [false, false, true]
  })
}

test "an ink that isn't gray keeps its curve while the gray inks get new ones" with scenarios {
  inks = two_close_and_one_dark()
  with_inks(inks, () => {
    expect verdicts(run_with("--good-enough 4 --gray m,y")) == [
      "c: keeps its curve, good enough on 5 sheets",
      "m: new curve from 5 sheets",
      "y: new curve from 5 sheets",
    ]

    expect inks.map(has_old_entries) == [true, false, false]
  })
}

test "a gray ink that's good enough is still refused with another" with scenarios {
  with_inks([printed("c", 2.0), Ink { name: "m", in_use: linear(20) }], () => {
    result = run_with("--good-enough 100 --gray c,m")
    expect result.exit_code == 1
    expect result.stdout.lines() == [
      "c: NO NEW CURVE, because it prints gray with m, which got none",
      "",
      "m: NO NEW CURVE, because it was measured on 0 sheets, and 3 are needed",
    ]
  })
}

test "the spread now is held to the same limit as the expected one, unrounded" with scenarios {
  // These print 4.995 and 5.002 points darker than 0.7 does.
  (density, limit, keeps) = each(
    (Density(0.7666), "", true),
    (Density(0.7667), "", false),
    (Density(0.7666), "--max-gray-spread 4.99", false),
    (Density(0.7667), "--max-gray-spread 5.01", true),
    (Density(0.7), "--max-gray-spread 0", true),
  )

  with_inks([one_tint("c", 0.7), one_tint("m", density)], () => {
    result = run_with("--good-enough 6 --gray c,m {limit}")
    if keeps {
      expect result.exit_code == 0
      expect verdicts(result).all(line => line.contains("keeps its curve"))
    } else {
      expect result.exit_code == 4 and result == run_with("--gray c,m {limit}")
    }
  })
}

// Each is within 4.5 points of the target, but cyan prints 6.7 points darker than yellow.
fn color_cast() -> List<Ink> {
  in_use = Curve([
    0, 1, 2, 3, 4, 5, 6, 7, 8, 9, 10, 11, 12, 13, 14, 15, 16, 17, 18, 19, 20, 21, 22, 23, 24, 24,
    25, 26, 27, 28, 29, 30, 31, 32, 33, 34, 35, 35, 36, 37, 38, 39, 40, 41, 42, 43, 43, 44, 45, 46,
    47, 48, 49, 50, 50, 51, 52, 53, 54, 55, 56, 57, 57, 58, 59, 60, 61, 62, 62, 63, 64, 65, 66, 66,
    67, 68, 68, 69, 70, 71, 71, 72, 73, 74, 75, 77, 78, 79, 80, 81, 82, 83, 85, 86, 87, 88, 90, 91,
    93, 95, 100,
  ])

  [
    measured("cyan", in_use, [
      "0.218 0.316 0.419 0.517 0.62 0.73 0.824 0.914 0.981 1.054 1.098",
      "0.221 0.318 0.417 0.516 0.615 0.72 0.829 0.915 0.982 1.056 1.095",
      "0.218 0.315 0.423 0.516 0.622 0.728 0.825 0.913 0.98 1.057 1.098",
    ]),
    measured("magenta", in_use, [
      "0.22 0.307 0.406 0.492 0.588 0.692 0.786 0.879 0.952 1.043 1.1",
      "0.221 0.306 0.4 0.493 0.585 0.685 0.785 0.875 0.944 1.041 1.093",
      "0.22 0.307 0.401 0.491 0.585 0.687 0.787 0.875 0.948 1.034 1.092",
    ]),
    measured("yellow", in_use, [
      "0.218 0.303 0.387 0.469 0.56 0.656 0.755 0.843 0.914 1.022 1.094",
      "0.217 0.299 0.387 0.471 0.561 0.655 0.751 0.842 0.915 1.017 1.095",
      "0.224 0.299 0.391 0.469 0.56 0.65 0.75 0.84 0.913 1.019 1.089",
    ]),
  ]
}

test "gray inks that are each good enough get new curves if they're out of balance" with scenarios {
  stdout = """
    cyan: new curve from 3 sheets
      tint  level  prints  gain  target     plate  error
       10%     10    23.1  13.1    21.0   10 -> 9    0.0
       20%     20    42.6  22.6    39.0  20 -> 18    0.0
       30%     30    57.1  27.1    54.0  29 -> 27    0.1
       40%     40    69.4  29.4    66.0  38 -> 35   -0.4
       50%     50    79.4  29.4    76.0  47 -> 44    0.4
       60%     60    86.8  26.8    84.0  56 -> 52   -0.3
       70%     70    92.0  22.0    90.0  64 -> 61    0.2
       80%     80    95.3  15.3    94.0  71 -> 68    0.1
       90%     90    98.5   8.5    98.0  82 -> 80    0.1
      error now: 2.2 points on average, 4.1 at worst (level 36)
      expected remaining error: 0.3 points on average, 1.2 at worst (level 5)

    magenta: new curve from 3 sheets
      tint  level  prints  gain  target     plate  error
       10%     10    20.8  10.8    21.0  10 -> 10   -0.2
       20%     20    39.5  19.5    39.0  20 -> 20    0.5
       30%     30    53.7  23.7    54.0  29 -> 29   -0.3
       40%     40    65.7  25.7    66.0  38 -> 38   -0.3
       50%     50    76.1  26.1    76.0  47 -> 47    0.1
       60%     60    84.0  24.0    84.0  56 -> 56    0.0
       70%     70    89.9  19.9    90.0  64 -> 64   -0.1
       80%     80    93.8  13.8    94.0  71 -> 72    0.2
       90%     90    97.9   7.9    98.0  82 -> 83    0.1
      error now: 0.2 points on average, 0.8 at worst (level 25)
      expected remaining error: 0.2 points on average, 0.8 at worst (level 25)

    yellow: new curve from 3 sheets
      tint  level  prints  gain  target     plate  error
       10%     10    19.6   9.6    21.0  10 -> 11    0.4
       20%     20    37.2  17.2    39.0  20 -> 21   -0.2
       30%     30    50.5  20.5    54.0  29 -> 31   -0.6
       40%     40    62.8  22.8    66.0  38 -> 41    0.4
       50%     50    73.0  23.0    76.0  47 -> 50    0.0
       60%     60    81.6  21.6    84.0  56 -> 59    0.1
       70%     70    87.9  17.9    90.0  64 -> 67   -0.2
       80%     80    92.1  12.1    94.0  71 -> 75    0.3
       90%     90    97.2   7.2    98.0  82 -> 85   -0.1
      error now: 2.0 points on average, 3.7 at worst (level 37)
      expected remaining error: 0.3 points on average, 1.0 at worst (level 6)

    gray (cyan, magenta, yellow): in balance with the new curves
      spread now: 6.7 points at worst (level 33), cyan over yellow
      expected spread: 2.0 points at worst (level 5), cyan over yellow

    """

  with_inks(color_cast(), () => {
    expect run_with("--gray cyan,magenta,yellow --good-enough 4.5") == CommandResult { stdout }
    saved = read_file("o.csv")
    expect run_with("--gray cyan,magenta,yellow").stdout == stdout and read_file("o.csv") == saved
  })
}

test "the report on gray inks that keep their curves doesn't speak of new ones" with scenarios {
  stdout = """
    cyan: keeps its curve, good enough on 3 sheets
      tint  level  prints  gain  target     plate  error
       10%     10    23.1  13.1    21.0  10 -> 10    2.1
       20%     20    42.6  22.6    39.0  20 -> 20    3.6
       30%     30    57.1  27.1    54.0  29 -> 29    3.1
       40%     40    69.4  29.4    66.0  38 -> 38    3.4
       50%     50    79.4  29.4    76.0  47 -> 47    3.4
       60%     60    86.8  26.8    84.0  56 -> 56    2.8
       70%     70    92.0  22.0    90.0  64 -> 64    2.0
       80%     80    95.3  15.3    94.0  71 -> 71    1.3
       90%     90    98.5   8.5    98.0  82 -> 82    0.5
      error now: 2.2 points on average, 4.1 at worst (level 36)

    magenta: keeps its curve, good enough on 3 sheets
      tint  level  prints  gain  target     plate  error
       10%     10    20.8  10.8    21.0  10 -> 10   -0.2
       20%     20    39.5  19.5    39.0  20 -> 20    0.5
       30%     30    53.7  23.7    54.0  29 -> 29   -0.3
       40%     40    65.7  25.7    66.0  38 -> 38   -0.3
       50%     50    76.1  26.1    76.0  47 -> 47    0.1
       60%     60    84.0  24.0    84.0  56 -> 56    0.0
       70%     70    89.9  19.9    90.0  64 -> 64   -0.1
       80%     80    93.8  13.8    94.0  71 -> 71   -0.2
       90%     90    97.9   7.9    98.0  82 -> 82   -0.1
      error now: 0.2 points on average, 0.8 at worst (level 25)

    yellow: keeps its curve, good enough on 3 sheets
      tint  level  prints  gain  target     plate  error
       10%     10    19.6   9.6    21.0  10 -> 10   -1.4
       20%     20    37.2  17.2    39.0  20 -> 20   -1.8
       30%     30    50.5  20.5    54.0  29 -> 29   -3.5
       40%     40    62.8  22.8    66.0  38 -> 38   -3.2
       50%     50    73.0  23.0    76.0  47 -> 47   -3.0
       60%     60    81.6  21.6    84.0  56 -> 56   -2.4
       70%     70    87.9  17.9    90.0  64 -> 64   -2.1
       80%     80    92.1  12.1    94.0  71 -> 71   -1.9
       90%     90    97.2   7.2    98.0  82 -> 82   -0.8
      error now: 2.0 points on average, 3.7 at worst (level 37)

    gray (cyan, magenta, yellow): in balance with the curves in use
      spread now: 6.7 points at worst (level 33), cyan over yellow

    """

  inks = color_cast()
  with_inks(inks, () => {
    expect run_with("--gray cyan,magenta,yellow --good-enough 4.5 --max-gray-spread 7")
      == CommandResult { stdout }
    expect inks.all(has_old_entries)
  })
}

// A slow model of each level's error with the curve in use, or none if the ink is refused alone.
// It takes the fit from the program.
fn model_errors(ink: Ink) -> List<F64>? {
  :corrected(alone) = outcome_of(ink.in_use, ink.sheets, max_step: 0).verdict else return none
  wanted = Target.newsprint().areas(ink.in_use.solid_level())
  List.filled_by(wanted.size, at => alone.response.at(F64(ink.in_use.entries[at])) - wanted[at])
}

fn model_worst(ink: Ink) -> F64? { (try model_errors(ink)).map(error => error.abs()).max() }

// The inks have one target, so their errors are as far apart as their areas.
fn model_spread_now(inks: [Ink]) -> F64 {
  errors = inks.filter_map(model_errors)
  var widest = 0.0
  for dark in errors {
    for light in errors {
      for level, error in dark { widest = max(widest, error - light[level]) }
    }
  }

  widest
}

fn model_keeps(ink: Ink, gray: [Ink], limit: F64, max_gray_spread: F64) -> Bool {
  together: List<Ink> = if gray.has(ink) { copy gray } else { [ink] }
  together.all(one => model_worst(one) is some(worst) and worst <= limit + 1e-9)
    and model_spread_now(together) <= max_gray_spread + 1e-9
}

// The limit is one ink's worst error, or just under it. So is the gray inks' limit, of their
// spread.
test "the inks that a slow model keeps have their old entries, and nothing else changes" (
  seed: u64,
  step: MaxStep,
  has_gray: Bool,
  is_under: Bool,
  is_cast: Bool,
) with scenarios {
  (inks, names) = random_run(seed)
  gray = inks.filter(ink => has_gray and names.has(ink.name))
  max_gray_spread = if is_cast {
    max(model_spread_now(gray) - 1e-8, 0.0)
  } else {
    model_spread_now(gray)
  }

  gray_options = "--gray {names.join(",")} --max-gray-spread {max_gray_spread}"
  options = "--max-step {step} " + if has_gray { gray_options } else { "" }
  edge = model_worst(inks[0]) else 100.0
  limit = if is_under { edge - 1e-8 } else { edge }

  with_inks(inks, () => {
    without = run_with(options)
    lines_without = inks.map(ink => lines_of(ink.name))
    result = run_with("{options} --good-enough {limit}")
    for at, ink in inks {
      section = sections_of(result)[at]
      usual = sections_of(without)[at]
      if not model_keeps(ink, gray, limit, max_gray_spread) {
        expect section == usual and lines_of(ink.name) == lines_without[at]
        continue
      }

      errors = model_errors(ink) else panic("it wasn't refused")
      expect has_old_entries(ink)
      expect errors_of(ink.name)
        == errors.map(error => (error.round_to(1) + 0.0).to_fixed(1)).join(" ")
      expect section.lines()[0] == "{ink.name}: keeps its curve, good enough on 5 sheets"
      expect section.lines()[11..] == usual.lines()[11..].filter(line => {
        not line.contains("expected remaining error") and not line.contains("the step held back")
      })
    }

    expect (result.exit_code == 1) == (without.exit_code == 1)
    if gray.any(ink => model_keeps(ink, gray, limit, max_gray_spread)) {
      heading = "gray ({names.join(", ")}): in balance with the curves in use"
      expect gray_section(result) == [heading, gray_section(without)[1]] and result.exit_code != 4
    } else {
      expect result.exit_code == without.exit_code
      expect gray_section(result) == gray_section(without)
    }
  })
}

// Prints through `in_use` and runs the command, and returns the curve in its table.
fn next_curve(press: Press, in_use: Curve, options: Str) -> Curve {
  var entries = List<Int>()
  with_inks([Ink { name: "k", in_use, sheets: press.print(in_use) }], () => {
    expect run_with(options).exit_code == 0
    entries = plates_of("k")
  })

  Curve(entries)
}

test "a settled press keeps its curve through noise, but not when it drifts" with scenarios {
  in_use = next_curve(Press { dot_gain: 2.3 }, linear(255), "--max-step 255")
  for seed in 1..=10 {
    noisy = Press { dot_gain: 2.3, noise: 0.01, seed: u64(seed) }
    expect next_curve(noisy, in_use, "") != in_use
    expect next_curve(noisy, in_use, "--good-enough 3") == in_use
    for dot_gain in [2.0, 2.6] {
      expect next_curve(Press { ..noisy, dot_gain }, in_use, "--good-enough 3") != in_use
    }
  }
}
