// Writes the new correction table, and the report on it.
import csv
import printf
import ./corrections { Correction, Forecast, Ink, Outcome }
import ./refusals { Refusal }
import ./densities

pub data InkResult { ink: Ink, outcome: Outcome }

// The table can be read back as the next run's curves. An ink that was refused keeps its curve in
// use, with no expected error, so that the table is always complete.
pub fn table_csv(results: [InkResult]) -> Text {
  var writer = csv.Writer.for_programs(',', line_ending: :lf)
  writer.write_row(["ink", "level", "plate", "expected_error"])
  for result in results {
    for level, old_plate in result.ink.in_use.entries {
      (plate, error) = match result.outcome.verdict {
        :corrected(correction) => {
          (correction.curve.entries[level], points(error_after(correction.forecasts[level])))
        }
        :refused(_) => (old_plate, "")
      }

      writer.write_row([result.ink.name, "{level}", "{plate}", error])
    }
  }

  writer.take_text()
}

pub fn report(results: [InkResult]) -> Text { results.map(ink_report).join("\n") }

fn ink_report(result: InkResult) -> Text {
  name = printable(result.ink.name)
  match result.outcome.verdict {
    :corrected(_) => "{name}: new curve from {result.ink.sheets.size} sheets\n"
    :refused(refusal) => "{name}: NO NEW CURVE, because {explanation(refusal)}\n"
  }
}

fn explanation(refusal: Refusal) -> Text {
  match refusal {
    :too_few_sheets(found, needed) => {
      "it was measured on {found.with_noun("sheet", "sheets")}, and {needed} are needed"
    }
    :no_solid(sheet) => "sheet {printable(sheet)} has no solid patch"
    :solid_varies(lightest, darkest) => {
      "its solid density varies too much, from {density_text(lightest)} to {density_text(darkest)}"
    }
    :no_paper => "it has too few paper patches that agree"
    :faint_solid(sheet) => "the solid on sheet {printable(sheet)} is too faint to tell from paper"
    :gap(low, high) => "it has no usable patch between plate values {low} and {high}"
    :not_rising(level, miss) => {
      "its patches don't rise: level {level} is {points(miss)} points off the fitted curve"
    }
  }
}

// It's positive if the level will still print too dark.
fn error_after(forecast: Forecast) -> F64 { forecast.after - forecast.target }

// Adding 0.0 turns a negative zero into a plain one.
fn points(area: F64) -> Text { (area.round_to(1) + 0.0).to_fixed(1) }

fn density_text(density: densities.Density) -> Text { density.text().without_trailing_zeros() }

fn printable(name: Str) -> Text { printf.replace_control_chars(name) }
