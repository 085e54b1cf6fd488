// Tests of what the report says, and that the table can be read back.
import server/scenarios { CommandResult, read_file, run_command }
import ./corrections { Ink }
import ./densities { Patch }
import ./inks { dark_strip, measured, one_level_dark, repeated, varied }
import ./inputs
import ./press { linear }
import ./runs { has_old_entries, run_with, with_inks, write_inks }

test "the report gives the gain, the error that remains and each smudge" with scenarios {
  var black = one_level_dark("black")
  black.sheets[1].patches.push(Patch { level: 4, density: 0.95 })
  with_inks([black], () => {
    expected = """
      black: new curve from 3 sheets
        tint  level  prints  gain  target   plate  error
         10%      1    39.0  29.0    21.0  1 -> 1   18.0
         20%      2    54.0  34.0    39.0  2 -> 1    0.0
         30%      3    66.0  36.0    54.0  3 -> 2    0.0
         40%      4    76.0  36.0    66.0  4 -> 3    0.0
         50%      5    84.0  34.0    76.0  5 -> 4    0.0
         60%      6    90.0  30.0    84.0  6 -> 5    0.0
         70%      7    94.0  24.0    90.0  7 -> 6    0.0
         80%      8    98.0  18.0    94.0  8 -> 7    0.0
         90%      9    98.9   8.9    98.0  9 -> 8    0.0
        error now: 7.1 points on average, 18.0 at worst (level 1)
        expected remaining error: 1.7 points on average, 18.0 at worst (level 1)
        left out: sheet 2, level 4, which read 91.4%

      """
    expect run_with("") == CommandResult { stdout: expected }
  })
}

test "the report starts from the curve in use, at the level nearest each tint" with scenarios {
  // These strips print plate values 1 and 2 as 39% and 76%, so the cubic has 92.8% at 3.
  strip = "0.2 - 0.388 0.7 1.2"
  with_inks([measured("k", Curve([0, 0, 1, 2, 4]), [strip, strip, strip])], () => {
    rows = run_with("").stdout.lines()[2..7].map(row => row.words().list().join(" "))
    expect rows == [
      "0% 0 0.0 0.0 0.0 0 -> 0 0.0",
      "25% 1 0.0 -25.0 46.9 0 -> 1 -7.8",
      "50% 2 39.0 -11.0 76.0 1 -> 2 0.0",
      "75% 3 76.0 1.0 92.1 2 -> 3 0.7",
      "100% 4 100.0 0.0 100.0 4 -> 4 0.0",
    ]
  })
}

test "the report says when the step held entries back" with scenarios {
  with_inks([one_level_dark("black")], () => {
    expect run_with("--max-step 0").stdout.contains("the step held back 8 entries")
  })
}

// The reason that the report gives for refusing `ink`.
fn reason_for(ink: Ink) -> Text {
  write_inks([ink])
  result = run_with("--max-solid-spread 5")
  expect result.exit_code == 1 and has_old_entries(ink)
  copy result.stdout.lines()[0].trim_prefix("{ink.name}: NO NEW CURVE, because ")
}

test "each refusal says what to look at, and keeps the curve in use" with scenarios {
  var two_sheets = one_level_dark("black"), no_paper = one_level_dark("black")
  two_sheets.sheets[2].name = "2"
  for edit sheet in no_paper.sheets { sheet.patches[0].level = 1 }

  with_inks([one_level_dark("black")], () => {
    expect reason_for(two_sheets) == "it was measured on 2 sheets, and 3 are needed"
    expect reason_for(one_level_dark("black", ["1.2", "-", "1.2"])) == "sheet 2 has no solid patch"
    expect reason_for(one_level_dark("black", ["1.2", "0.29", "1.2"]))
      == "the solid on sheet 2 is too faint to tell from paper"
    expect reason_for(no_paper) == "it has too few paper patches that agree"

    var no_shadows = Ink { ..one_level_dark("black"), in_use: linear(20) }
    for edit sheet in no_shadows.sheets { sheet.patches[10].level = 20 }
    write_inks([no_shadows])
    expect run_with("").stdout
      == "black: NO NEW CURVE, because it has no usable patch between plate values 9 and 20\n"
  })
}

test "each refused ink has its own reason, and its old entries in the table" with scenarios {
  var split = varied("split", dark_strip, "1.1", ["1.1", "0.95", "1.1"])
  split.sheets[1].patches.push(Patch { level: 10, density: 1.25 })
  inks = [
    repeated("two", 10, dark_strip, sheets: 2),
    varied("open", dark_strip, "1.1", ["1.1", "-", "1.1"]),
    split,
    repeated("faint", 10, "0.22 0.27 0.31"),
    repeated("bare", 10, dark_strip.replace("0.22", "-")),
    repeated("sparse", 10, "0.22 0.32 0.42 0.52 0.62 - - - - - 1.1"),
    repeated("backward", 10, "0.22 1.06 0.99 0.91 0.82 0.72 0.62 0.52 0.42 0.32 1.1"),
    Ink { name: "unread", in_use: linear(10) },
  ]

  stdout = """
    two: NO NEW CURVE, because it was measured on 2 sheets, and 3 are needed

    open: NO NEW CURVE, because sheet 2 has no solid patch

    split: NO NEW CURVE, because the solid patches on sheet 2 disagree, at 0.95 and 1.25

    faint: NO NEW CURVE, because the solid on sheet 1 is too faint to tell from paper

    bare: NO NEW CURVE, because it has too few paper patches that agree

    sparse: NO NEW CURVE, because it has no usable patch between plate values 4 and 10

    backward: NO NEW CURVE, because its patches don't rise: level 1 is 74.8 points off the fitted curve

    unread: NO NEW CURVE, because it was measured on 0 sheets, and 3 are needed

    """

  with_inks(inks, () => {
    expect run_with("") == CommandResult { exit_code: 1, stdout }
    expect inks.all(has_old_entries)
  })
}

test "a name can't put control characters in the report" with scenarios {
  with_inks([one_level_dark("k\u{1b}[2J")], () => {
    result = run_with("")
    expect result.exit_code == 0 and not result.stdout.contains("\u{1b}")
  })
}

test "a table can be read back as the curves in use" with scenarios {
  with_inks([one_level_dark("black"), Ink { name: "cyan", in_use: linear(10) }], () => {
    expect run_with("").exit_code == 1
    expect run_command("r.csv -c o.csv -o next.csv").exit_code == 1
    expect read_file("next.csv") is not none
  })
}

test "an ink's name can hold a comma, a quote or a line break, and still be read back"
    with scenarios {
  cell = "\"red, \"\"warm\"\"\n485\""
  with_inks([one_level_dark(cell)], () => {
    expect run_with("").exit_code == 0
    inks = inputs.parse_curves(read_file("o.csv") else "")
    expect inks.map(ink => ink.name) == ["red, \"warm\"\n485"]
    expect inks[0].in_use.entries == [0, 1, 1, 2, 3, 4, 5, 6, 7, 8, 10]
  })
}
