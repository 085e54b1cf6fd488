// Tests of the fit, and of the strips that it refuses.
import server/scenarios
import ./inks { one_level_dark, repeated }
import ./press { linear }
import ./runs { run_with, with_inks }

fn averages_of(areas: [(Int, F64)]) -> List<Average> {
  areas.map(((level, area)) => Average { level, area, count: 3 })
}

fn fit_of(measured: [Average], in_use: Curve) -> Spline {
  fit(zeroed_on_paper(measured, 5.0), in_use, 5.0)
}

test "a patch stands for the plate value that the curve in use gave it" {
  response = fit_of(averages_of([(0, 0.0), (2, 50.0), (3, 80.0)]), Curve([0, 0, 1, 2, 4]))
  expect response.at(1.0) == 50.0
  expect response.at(2.0) == 80.0
}

test "areas are measured from the mean of the clean paper patches" {
  expect fit_of(averages_of([(0, 4.0), (50, 52.0)]), linear(100)).at(50.0) == 50.0
}

test "a small reversal is pooled, and areas past the ends are held to them" {
  areas = averages_of([(0, 0.0), (2, -1.0), (48, 75.0), (52, 73.0), (98, 101.0)])
  response = fit_of(areas, linear(100))
  expect [2.0, 50.0, 98.0].map(plate => response.at(plate)) == [0.0, 74.0, 100.0]
}

test "tints that were read backward are refused" {
  areas = averages_of([(0, 0.0), (25, 90.0), (50, 70.0), (75, 40.0)])
  expect fit_of(areas, linear(100)) fails :not_rising(25, _)
}

test "more than half of the scale without a patch is refused" {
  expect fit_of(averages_of([(0, 0.0), (100, 100.0)]), linear(100)) fails :gap(0, 100)
  expect fit_of(averages_of([(0, 0.0), (49, 70.0)]), linear(100)) fails :gap(49, 100)
  expect fit_of(averages_of([(0, 0.0), (50, 70.0)]), linear(100)).at(50.0) == 70.0
}

test "a fit needs paper" {
  expect fit_of(averages_of([(40, 66.0), (80, 94.0)]), linear(100)) fails :no_paper
}

test "paper patches that agree on something other than the paper are refused" {
  expect fit_of(averages_of([(0, each(6.0, -6.0)), (50, 70.0)]), linear(100)) fails :no_paper
}

test "half of an odd scale is rounded up" {
  curve = linear(5)
  expect fit_of(averages_of([(0, 0.0), (3, 80.0)]), curve).at(3.0) == 80.0
  expect fit_of(averages_of([(0, 0.0), (4, 90.0)]), curve) fails :gap(0, 4)
}

test "a level counts once for each of its clean readings" {
  measured = averages_of([(0, 0.0), (48, 73.0)]) + [Average { level: 52, area: 71.0, count: 9 }]
  expect fit_of(measured, linear(100)).at(51.0) == 71.5
}

test "a hair of noise in plugged shadows doesn't move the point where they plug" {
  plugs_at = each(60, 70)
  open = List.filled_by(plugs_at / 10, at => (10 * at, F64(1000 * at) / F64(plugs_at)))
  plugged = [(plugs_at, 100.0), (80, 99.9), (90, 99.9), (95, 99.9), (98, 99.9)]
  expect fit_of(averages_of(open + plugged), linear(100)).at(F64(plugs_at)) >= 99.9
}

type Width = Int where 1 <= it <= 8
type Tenths = Int where -10 <= it <= 10

// Each tint is some plate values past the last, and prints darker by `rise`, if there is one.
data DrawnTint { width: Width, rise: u8?, noise: Tenths }

test "on any press that never falls, the fit is no further out at a patch than the noise" (
  drawn: [DrawnTint; 12],
) {
  total_rise = drawn.sum(tint => Int(tint.rise else 0)) + 1
  var truth = List<(Int, F64)>(), readings: List<(Int, F64)> = [(0, 0.0)]
  var level = 0, risen = 0, noise = 0.0
  for tint in drawn {
    level += tint.width
    risen += Int(tint.rise else 0)
    area = F64(100 * risen) / F64(total_rise)
    truth.push((level, area))
    readings.push((level, area + F64(tint.noise) / 10.0))
    noise = max(noise, F64(tint.noise.abs()) / 10.0)
  }

  response = fit_of(averages_of(readings), linear(level + 1))
  for (plate, area) in truth {
    expect (response.at(F64(plate)) - area).abs() <= noise + 1e-9
  }
}

test "the tolerance also limits how far the patches may be from a rising curve" with scenarios {
  // On every sheet, level 4 reads 76% and level 5 reads 62%. They're pooled at 69% between
  // the two, and the curve climbs from there, so it misses level 5 by 12.5 points.
  var black = one_level_dark("black")
  for edit sheet in black.sheets { sheet.patches[5].density = 0.555 }
  with_inks([black], () => {
    result = run_with("")
    expect result.exit_code == 1
    expect result.stdout.starts_with(
      "black: NO NEW CURVE, because its patches don't rise: level 4 is"
    )
    expect run_with("--tolerance 12").exit_code == 1
    expect run_with("--tolerance 13").exit_code == 0
  })
}

test "a strip that was read backward is still refused for not rising" with scenarios {
  backward = "0.22 1.06 0.99 0.91 0.82 0.72 0.62 0.52 0.42 0.32 1.1"
  with_inks([repeated("black", 10, backward)], () => {
    expect run_with("").stdout.contains("because its patches don't rise")
  })
}
