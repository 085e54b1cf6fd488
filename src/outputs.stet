// Writes the new correction table, and the report on it.
import csv
import printf
import unicode
import ./corrections { Correction, InkResult, Outcome }
import ./grays { Balance }
import ./refusals { Refusal }
import ./smudges { Sample }
import ./spreads { GraySpread }
import ./curves { Curve }
import ./densities { Density }
import ./tone_scales { Gap }

// The table can be read back as the next run's curves. An ink that was refused keeps its curve in
// use, with no expected error, so that the table is always complete.
pub fn table_csv(results: [InkResult]) -> Text {
  claim result.bytes
    == csv_line(["ink", "level", "plate", "expected_error"]) + results.flat_map(ink_lines)

  var writer = csv.Writer.for_programs(',', line_ending: :lf)
  writer.write_row(["ink", "level", "plate", "expected_error"])
  spec header = writer.pending_text()
  for at, result in results {
    invariant is_plain(writer)
    invariant writer.pending_text() == header + results[..at].flat_map(ink_lines)

    spec earlier = writer.pending_text()
    for level, old_plate in result.ink.in_use.entries {
      invariant is_plain(writer)
      invariant writer.pending_text()
        == earlier + range_list(0, level).flat_map(done => level_line(result, done))

      plate = match result.outcome.verdict {
        :corrected(correction) => correction.curve.entries[level]
        :kept(_) | :refused(_) => old_plate
      }

      writer.write_row([result.ink.name, "{level}", "{plate}", error_cell(result.outcome, level)])
    }
  }

  writer.take_text()
}

// An ink has one line for each level of its curve in use, in order.
spec fn ink_lines(of: InkResult) -> [u8] {
  range_list(0, of.ink.in_use.entries.size).flat_map(level => level_line(of, level))
}

spec fn level_line(of: InkResult, level: Int) -> [u8] {
  curve = if of.outcome.verdict is :corrected(correction) {
    correction.curve
  } else {
    of.ink.in_use
  }

  plate = curve.entries.get(level) else return []
  csv_line([of.ink.name, "{level}", "{plate}", error_cell(of.outcome, level)])
}

spec fn csv_line(cells: [Text]) -> [u8] { csv.format_row(cells, cells.size, ',') + ['\n'] }

spec fn is_plain(writer: csv.Writer) -> Bool {
  not writer.escapes_formulas() and writer.separator_byte() == ',' and writer.row_ending() == :lf
}

fn error_cell(outcome: Outcome, level: Int) -> Text {
  correction = outcome.correction() else return ""
  points(correction.forecasts[level].error_after())
}

pub fn report(results: [InkResult], gray: Balance? = none) -> Text {
  var sections = results.map(ink_report)
  if gray is some(balance) { sections.push(gray_report(balance)) }
  sections.join("\n")
}

fn ink_report(own: InkResult) -> Text {
  claim result.starts_with(printable(own.ink.name) + ": keeps its curve")
    == (own.outcome.verdict is :kept(_))

  heading = match own.outcome.verdict {
    :corrected(_) => "new curve from {own.ink.sheets.size} sheets"
    :kept(_) => "keeps its curve, good enough on {own.ink.sheets.size} sheets"
    :refused(refusal) => "NO NEW CURVE, because {explanation(refusal)}"
  }

  var lines = ""
  if own.outcome.correction() is some(correction) {
    lines.add(tint_table(own.ink.in_use, correction))
    lines.add(summary(correction, is_new: own.outcome.verdict is :corrected(_)))
  }

  lines.add(own.outcome.left_out.map(left_out_line).join(""))
  "{printable(own.ink.name)}: {heading}\n" + indented(lines)
}

// Shows the level nearest to every tenth percent.
fn tint_table(in_use: Curve, correction: Correction) -> Text {
  solid_level = in_use.solid_level()
  var levels = List.filled_by(9, at => ((at + 1) * solid_level + 5) / 10)
  levels.dedup()

  var rows: List<List<Text>> = [["tint", "level", "prints", "gain", "target", "plate", "error"]]
  for level in levels {
    tint = F64(100 * level) / F64(solid_level)
    forecast = correction.forecasts[level]
    rows.push([
      "{tint.to_fixed(0)}%",
      "{level}",
      points(forecast.before),
      points(forecast.before - tint),
      points(forecast.target),
      "{in_use.entries[level]} -> {correction.curve.entries[level]}",
      points(forecast.error_after()),
    ])
  }

  unicode.format_table(rows, List.filled(rows[0].size, unicode.Align.right))
}

// A curve that isn't new leaves the error as it is now, so that's only given once.
fn summary(correction: Correction, is_new: Bool) -> Text {
  now = correction.forecasts.map(forecast => forecast.error_before())
  var lines = "error now: {error_summary(now)}\n"
  if is_new {
    remaining = correction.forecasts.map(forecast => forecast.error_after())
    lines.add("expected remaining error: {error_summary(remaining)}\n")
  }

  lines.add(gap_warning(correction.wide_gap))
  if correction.held_back > 0 {
    entries = correction.held_back.with_noun("entry", "entries")
    lines.add("the step held back {entries}, so print and measure again with the new curve\n")
  }

  lines
}

fn gap_warning(wide_gap: Gap?) -> Text {
  gap = wide_gap else return ""
  "no usable patch between levels {gap.low} and {gap.high}, so the error there may be larger\n"
}

// `errors` has one for each level.
fn error_summary(errors: [F64]) -> Text {
  sizes = errors.map(error => error.abs())
  worst = sizes.find_max_by(size => size) else panic("a curve has levels")
  mean = sizes.sum() / F64(sizes.size)
  "{points(mean)} points on average, {points(sizes[worst])} at worst (level {worst})"
}

fn left_out_line(sample: Sample) -> Text {
  area = points(sample.tone.area)
  "left out: sheet {printable(sample.sheet)}, level {sample.level}, which read {area}%\n"
}

fn gray_report(balance: Balance) -> Text {
  state = if balance.is_within_limit { "in balance" } else { "OUT OF BALANCE" }
  var lines = "spread now: {spread_summary(balance.now)}\n"
  if balance.verdict is :corrected(expected, changed) {
    lines.add("expected spread: {spread_summary(expected)}\n")
    if changed > 0 {
      lines.add("balancing changed {changed.with_noun("entry", "entries")}\n")
    }
  }

  which = if balance.verdict is :kept { "curves in use" } else { "new curves" }
  "gray ({printable(balance.names.join(", "))}): {state} with the {which}\n" + indented(lines)
}

fn spread_summary(spread: GraySpread) -> Text {
  width = points(spread.points)
  if width == "0.0" { return "none" }
  inks = "{printable(spread.darkest)} over {printable(spread.lightest)}"
  "{width} points at worst (level {spread.level}), {inks}"
}

fn indented(text: Str) -> Text { text.lines().map(line => "  {line}\n").join("") }

fn explanation(refusal: Refusal) -> Text {
  match refusal {
    :too_few_sheets(found, needed) => {
      "it was measured on {found.with_noun("sheet", "sheets")}, and {needed} are needed"
    }
    :no_solid(sheet) => "sheet {printable(sheet)} has no solid patch"
    :solid_varies(lightest, darkest) => {
      "its solid density varies too much, from {density_text(lightest)} to {density_text(darkest)}"
    }
    :split_solid(sheet, lighter, darker) => {
      readings = "{density_text(lighter)} and {density_text(darker)}"
      "the solid patches on sheet {printable(sheet)} disagree, at {readings}"
    }
    :no_paper => "it has too few paper patches that agree"
    :faint_solid(sheet) => "the solid on sheet {printable(sheet)} is too faint to tell from paper"
    :gap(low, high) => "it has no usable patch between plate values {low} and {high}"
    :not_rising(level, miss) => {
      "its patches don't rise: level {level} is {points(miss)} points off the fitted curve"
    }
    :flat(low, high) => "its tints barely change from level {low} to level {high}"
    :gray_with(ink) => "it prints gray with {printable(ink)}, which got none"
  }
}

// Adding 0.0 turns a negative zero into a plain one.
fn points(area: F64) -> Text { (area.round_to(1) + 0.0).to_fixed(1) }

fn density_text(density: Density) -> Text { density.text().without_trailing_zeros() }

fn printable(name: Str) -> Text { printf.replace_control_chars(name) }
