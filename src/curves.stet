// Plate curves, and the only way to change one.

// The plate value for each input level. Both run from 0, which is blank paper, to the solid level.
pub type Curve { pub readonly entries: List<Int> }
  claim @entries.size >= 2
  claim @entries[0] == 0 and @entries[@entries.size - 1] == @entries.size - 1
  claim every level in 1..@entries.size { @entries[level - 1] <= @entries[level] }

pub type Flaw = too_short | inks_paper | changes_solid(level: Int) | decreases(level: Int)

Flaw is Shown {
  fn text(self) -> LogLine {
    match self {
      :too_short => "it needs at least two levels, for paper and solid"
      :inks_paper => "level 0 is blank paper, so its plate value has to be 0"
      :changes_solid(level) => "level {level} is solid ink, so its plate value has to be {level}"
      :decreases(level) => "it decreases at level {level}"
    }
  }
}

pub fn Curve.new(take entries: List<Int>) -> Curve {
  claim if succeeds { result.entries == old entries }
  claim if keeps_the_rules(old entries) { succeeds }

  if entries.size < 2 { fail Flaw.too_short }
  solid_level = entries.size - 1
  if entries[0] != 0 { fail Flaw.inks_paper }
  if entries[solid_level] != solid_level { fail Flaw.changes_solid(solid_level) }
  for level in 1..entries.size {
    if entries[level] < entries[level - 1] { fail Flaw.decreases(level) }
  }

  Curve { entries }
}

spec fn keeps_the_rules(entries: [Int]) -> Bool {
  entries.size >= 2
    and entries[0] == 0
    and entries[entries.size - 1] == entries.size - 1
    and is_rising_on_scale(entries)
}

pub fn Curve.solid_level(self) -> Int { @entries.size - 1 }

pub spec fn is_within_step(before: Curve, after: Curve, max_step: Int) -> Bool {
  after.entries.size == before.entries.size and every level in 0..before.entries.size {
    -max_step <= after.entries[level] - before.entries[level] <= max_step
  }
}

// Moves each entry as far toward `wanted` as the rules allow. They hold whatever is wanted, so no
// rounding error in the fit can break them.
pub fn Curve.moved_toward(self, wanted: [Int], max_step: Size) -> Curve {
  require wanted.size == @entries.size
  claim is_within_step(self, result, max_step)

  // If what is wanted could be a curve, each tint reaches it, or moves a whole step toward it.
  claim if is_rising_on_scale(wanted) {
    every level in 1..@entries.size - 1 {
      result.entries[level]
        == max(@entries[level] - max_step, min(wanted[level], @entries[level] + max_step))
    }
  }

  solid_level = @solid_level()
  var entries: List<Int> = [0]
  for level in 1..solid_level {
    lowest = max(entries[level - 1], @entries[level] - max_step)
    highest = min(solid_level, @entries[level] + max_step)
    entries.push(wanted[level].clamp(lowest, highest))
  }

  entries.push(solid_level)
  Curve { entries }
}

spec fn is_rising_on_scale(values: [Int]) -> Bool {
  (every value in values { 0 <= value < values.size })
    and every level in 1..values.size { values[level - 1] <= values[level] }
}
