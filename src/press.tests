// A simulated press, whose true behavior the tests know. It shares no arithmetic with the program.
import random
import ./curves { Curve }
import ./densities { Density, DensityUnits, Patch, Sheet }

// A plate fraction p prints an area of 1 - (1 - p)^dot_gain, so 1 is no gain and 2 is 25 points.
// Each reading is off by up to `noise`, in density. `solids` has each sheet's true solid density.
pub data Press {
  dot_gain: F64,
  dropout: F64 = 0.0,  // Dots up to this fraction print nothing, and p is measured from there.
  noise: F64 = 0.0,
  seed: u64 = 1,
  solids: List<F64> = [1.08, 1.09, 1.1, 1.11, 1.12],
}

pub fn linear(solid_level: Int) -> Curve { Curve(List.filled_by(solid_level + 1, level => level)) }

// In percent.
pub fn Press.true_area(self, curve: Curve, level: Int) -> F64 {
  plate = F64(curve.entries[level]) / F64(curve.entries.size - 1)
  printing = max(0.0, plate - @dropout) / (1.0 - @dropout)
  100.0 * (1.0 - (1.0 - printing).pow(@dot_gain))
}

// Prints the sheets through `curve`, each with `steps` + 1 evenly spaced patches.
pub fn Press.print(self, curve: Curve, steps: Int = 20) -> List<Sheet> {
  var rng = random.new(@seed), sheets = List<Sheet>()
  for at, solid in @solids {
    paper_reflects = F64(10.0).pow(-0.22)
    solid_reflects = F64(10.0).pow(-solid)
    var patches = List<Patch>()
    for step in 0..=steps {
      level = step * (curve.entries.size - 1) / steps
      inked = @true_area(curve, level) / 100.0
      reflects = inked * solid_reflects + (1.0 - inked) * paper_reflects
      reading = -reflects.log10() + @noise * (2.0 * rng.float() - 1.0)
      density = DensityUnits.from_float(reading, :half_even) else panic("a reading is a number")
      patches.push(Patch { level, density })
    }

    sheets.push(Sheet { name: "{at + 1}", patches })
  }

  sheets
}

// Three sheets that read just the same, as if printed through a straight curve of 0 to 255.
pub fn identical_sheets() -> List<Sheet> {
  levels = [0, 26, 51, 76, 102, 128, 153, 178, 204, 230, 255]
  readings: List<Density> = [
    0.22, 0.307, 0.397, 0.494, 0.601, 0.713, 0.824, 0.929, 1.022, 1.082, 1.1,
  ]
  patches = List.filled_by(levels.size, at => Patch { level: levels[at], density: readings[at] })
  List.filled_by(3, at => Sheet { name: "{at + 1}", patches })
}
