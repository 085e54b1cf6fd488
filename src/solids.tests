// Tests that an ink is refused if its solid varies between sheets (rule 5). Where it takes a
// sheet's tints to show that a solid is smudged, see references.tests.
import server/scenarios
import ./densities { Density, Patch }
import ./inks { one_level_dark, outcome_of }
import ./press { Press, linear }
import ./runs { errors_of, plates_of, run_with, with_inks }

// Makes a sheet for each list of solid readings, and returns their solids if they're steady.
fn medians_of(readings: [List<Density>], max_solid_spread: DensityUnits) -> List<Density> {
  sheets = List.filled_by(readings.size, at => Sheet {
    name: "{at + 1}",
    patches: readings[at].map(density => Patch { level: 100, density }),
  })

  steady_medians(sheets, 100, max_solid_spread).map(solid => solid.density)
}

test "a spread that's exactly at the limit is allowed, and any more is refused" {
  expect medians_of([[0.95], [0.85], [0.9]], 0.1) == [0.95, 0.85, 0.9]
  expect medians_of([[0.9501], [0.85], [0.9]], 0.1) fails :solid_varies(0.85, 0.9501)
}

test "one odd sheet among many is enough to refuse the ink" {
  expect medians_of([[0.9], [0.9], [0.9], [1.2], [0.9], [0.9]], 0.1) fails :solid_varies(0.9, 1.2)
}

test "several solids on one sheet count as their median" {
  expect medians_of([[0.9, 1.4, 0.92], [0.9], [0.9]], 0.1) == [0.92, 0.9, 0.9]
}

test "two solids may be the spread to each side of the other sheets', and no further" {
  expect medians_of([[0.9], [1.0, 0.8], [0.9]], 0.1) == [0.9, 0.9, 0.9]
  expect medians_of([[0.9], [1.0001, 0.7999], [0.9]], 0.1) fails :split_solid("2", 0.7999, 1.0001)
}

test "solids that are uneven in the same way on every sheet are steady" {
  expect medians_of([[0.8, 1.0], [0.8, 1.0], [0.8, 1.0]], 0) == [0.9, 0.9, 0.9]
}

test "steadiness can't be judged without three sheets that each have a solid" {
  expect medians_of([], 0.1) fails :too_few_sheets(0, 3)
  expect medians_of([[0.9], [0.9]], 0.1) fails :too_few_sheets(2, 3)
  expect medians_of([[0.9], [], [0.9]], 0.1) fails :no_solid("2")
}

test "an ink with an unsteady solid is refused" {
  var sheets = Press { dot_gain: 2.8 }.print(linear(255))
  sheets[2].patches[20].density = 1.3
  expect outcome_of(linear(255), sheets).verdict == :refused(:solid_varies(1.08, 1.3))
}

test "an unsteady ink keeps its curve, and the others are still corrected" with scenarios {
  with_inks([one_level_dark("cyan", ["1.2", "1.31", "1.2"]), one_level_dark("black")], () => {
    result = run_with("")
    expect result.exit_code == 1
    expect result.stdout.starts_with(
      "cyan: NO NEW CURVE, because its solid density varies too much, from 1.2 to 1.31\n"
    )
    expect plates_of("cyan") == [0, 1, 2, 3, 4, 5, 6, 7, 8, 9, 10]
    expect errors_of("cyan").is_blank()
    expect plates_of("black") == [0, 1, 1, 2, 3, 4, 5, 6, 7, 8, 10]
    expect run_with("--max-solid-spread 0.11").exit_code == 0
  })
}

test "by default, solids may be 0.1 apart and no more" with scenarios {
  solid: Str = each("1.3", "1.3001")
  with_inks([one_level_dark("black", ["1.2", solid, "1.2"])], () => {
    expect run_with("").exit_code == if solid == "1.3" { 0 } else { 1 }
  })
}

test "a smudge beside a thin solid doesn't make the ink pass as steady" with scenarios {
  var black = one_level_dark("black", ["1.2", "1.0", "1.2"])
  black.sheets[1].patches.push(Patch { level: 10, density: 1.4 })
  with_inks([black], () => {
    result = run_with("")
    expect result.exit_code == 1 and plates_of("black") == linear(10).entries
    expect result.stdout
      == "black: NO NEW CURVE, because the solid patches on sheet 2 disagree, at 1 and 1.4\n"
  })
}
