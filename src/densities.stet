// Density readings, and the dot area that they stand for.

// Densities are exact, so that a spread that's just at its limit isn't decided by a rounding error.
pub type DensityUnits = Decimal(4)

// No print is outside this range. An instrument that's zeroed on paper can read a little below 0.
pub type Density = DensityUnits where -1 <= it <= 5

pub data Patch { level: Int, density: Density }

// One ink's patches on one sheet. A level may be measured more than once.
pub data Sheet { name: Text, patches: List<Patch> }

pub fn Sheet.densities_at(self, level: Int) -> List<Density> {
  // It has each density as many times as the sheet's patches at that level do.
  claim every density: Density {
    result.count(found => found == density)
      == @patches.count(patch => patch.level == level and patch.density == density)
  }

  @patches.filter(patch => patch.level == level).map(patch => patch.density)
}

// The sheet's density at a level, or none if it wasn't measured there.
pub fn Sheet.density_at(self, level: Int) -> Density? {
  claim (result is none) == every patch in @patches { patch.level != level }
  claim if result is some(middle) { @has_median(level, middle) }
  claim if result is some(middle) {
    (any patch in @patches { patch.level == level and patch.density <= middle })
      and any patch in @patches { patch.level == level and patch.density >= middle }
  }

  median(@densities_at(level))
}

// The two readings that a median is halfway between. Of an odd number, they're the same one.
pub data MiddlePair { lighter: Density, darker: Density }

pub fn MiddlePair.of(densities: [Density]) -> MiddlePair? {
  rising = densities.sorted()
  if rising.is_empty() { return none }
  MiddlePair { lighter: rising[(rising.size - 1) / 2], darker: rising[rising.size / 2] }
}

pub fn MiddlePair.gap(self) -> DensityUnits { @darker - @lighter }

// It's rounded down to a density's four places.
pub fn MiddlePair.halfway(self) -> Density { @lighter + @gap().div(2, :down) }

pub fn Sheet.middle_pair(self, level: Int) -> MiddlePair? {
  claim (result is none) == every patch in @patches { patch.level != level }
  claim if result is some(pair) {
    (any patch in @patches { patch.level == level and patch.density == pair.lighter })
      and any patch in @patches { patch.level == level and patch.density == pair.darker }
  }

  claim if result is some(pair) and @density_at(level) is some(middle) {
    both = pair.lighter.units + pair.darker.units
    both - 1 <= 2 * middle.units <= both
  }

  MiddlePair.of(@densities_at(level))
}

// At least half of the patches at `level` are as light as `middle`, and at least half are as dark.
// It counts the patches itself, so that a slip in the code that finds them can't change it too.
pub spec fn Sheet.has_median(self, level: Int, middle: Density) -> Bool {
  all = @patches.count(patch => patch.level == level)
  as_light = @patches.count(patch => patch.level == level and patch.density <= middle)
  as_dark = @patches.count(patch => patch.level == level and patch.density >= middle)
  all > 0 and 2 * as_light >= all and 2 * as_dark >= all
}

pub fn median(densities: [Density]) -> Density? {
  claim (result is none) == densities.is_empty()
  claim if result is some(middle) {
    2 * densities.count(density => density <= middle) >= densities.size
      and 2 * densities.count(density => density >= middle) >= densities.size
  }

  // Of an even number, it's halfway between the middle two, rounded down.
  claim if result is some(middle) {
    rising = densities.sorted()
    both = rising[(rising.size - 1) / 2].units + rising[rising.size / 2].units
    both - 1 <= 2 * middle.units <= both
  }

  (try MiddlePair.of(densities)).halfway()
}

// What stands for 100% on a sheet. `is_rounded_down` says that it's really half of the last place
// darker than `density`, as the median of two readings can be.
pub data Solid { density: Density, is_rounded_down: Bool = false }

pub fn Solid.median_of(readings: [Density]) -> Solid? {
  pair = try MiddlePair.of(readings)
  Solid { density: pair.halfway(), is_rounded_down: pair.gap().units % 2 == 1 }
}

// The apparent dot area of a tint, in percent, by the Murray-Davies equation. Noise can put it a
// little outside 0 to 100, and it's left there so that averages aren't biased.
pub fn dot_area(tint: Density, paper: Density, solid: Density) -> F64 {
  require paper < solid

  100.0 * absorbed(tint - paper) / absorbed(solid - paper)
}

// The fraction of light that's absorbed at a density.
fn absorbed(density: DensityUnits) -> F64 { 1.0 - F64(10.0).pow(-F64(density.units) / 10_000.0) }
