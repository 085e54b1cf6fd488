// The dotgain command: reads its files, corrects each ink, and writes the table and the report.
// What's proved of the whole run is at the end, where rules are numbered as in NOTES.md.
import cli
import io
import system
import ./corrections { Ink, InkResult, Limits }
import ./densities { DensityUnits }
import ./good_enough
import ./grays
import ./inputs
import ./outputs
import ./refusals { Refusal }
import ./rounding { is_not_over }
import ./smudges { Tolerance }
import ./solids
import ./targets { Target }

// Builds new plate curves from density readings of test strips.
data Options {
  readings: cli.File,  // the strips, as CSV: sheet,ink,level,density
  curves: cli.File,    // the curves that printed them, as CSV: ink,level,plate
  out: cli.File,       // where to write the new table
  // the area that each tint should print, as CSV: tint,area (default: newsprint)
  target: cli.File?,
  max_step: Size?,  // how many plate values an entry may move (default: 5% of the scale)
  max_solid_spread: SolidLimit = 0.1,  // how far solid density may vary between sheets
  tolerance: Tolerance = 5.0,  // how many points from its level's median make a reading a smudge
  // keep an ink's curve if every level prints within this many points of the target
  good_enough: Points?,
  gray: Text?,               // the inks to keep in balance, such as cyan,magenta,yellow
  max_gray_spread: Points?,  // how many points apart the gray inks may print (default: 5)
} where gray is not none or max_gray_spread is none, "--max-gray-spread needs --gray"

Options is cli.Cli {
  readings as "READINGS",
  curves as "-c --curves FILE",
  out as "-o --out FILE",
  target as "-t --target FILE",
  max_step as "--max-step N",
  max_solid_spread as "--max-solid-spread DENSITY",
  tolerance as "--tolerance POINTS",
  good_enough as "--good-enough POINTS",
  gray as "--gray INKS",
  max_gray_spread as "--max-gray-spread POINTS"
}

// How far apart two sheets' solids may be, in density.
type SolidLimit = DensityUnits where 0 <= it <= 5
type Points = F64 where 0.0 <= it <= 100.0, "has to be from 0 to 100"

const default_max_gray_spread: Points = 5.0

// The default step is a twentieth of the scale, rounded up.
const default_step_divisor = 20

type Failure = bad_input(Text) | write_failed(Text)

fn Options.limits_for(self, ink: Ink) -> Limits {
  // The limits are no tighter than was asked for, either.
  claim result.max_step == (@max_step else (5 * (ink.in_use.entries.size - 1) + 99) / 100)
  claim result.max_solid_spread == @max_solid_spread and identical(result.tolerance, @tolerance)

  max_step = @max_step else ink.in_use.solid_level().ceil_div(default_step_divisor)
  Limits { max_step, max_solid_spread: @max_solid_spread, tolerance: @tolerance }
}

fn Options.gray_limit(self) -> Points { @max_gray_spread else default_max_gray_spread }

// The list is empty without --gray.
fn Options.gray_names(self, inks: [Ink]) -> List<Text> {
  list = @gray else return []
  inputs.parse_gray(inks, list) catch e { fail Failure.bad_input("--gray: {e.message}") }
}

// Reads an input file and parses it. It can't be the output too: after the curves in use were
// replaced, running the same command again would apply the same correction twice.
fn load<T: Owned>(file: cli.File, out: cli.File, parse: fn(Str) -> T fails inputs.BadInput) -> T {
  text = io.read_text(file.path()) catch e { fail Failure.bad_input(e.unquoted()) }
  is_output = io.is_same_file(file.path(), out.path()) catch e {
    fail Failure.write_failed(e.unquoted())
  }

  if is_output {
    fail Failure.bad_input("{file.text()}: --out would overwrite this input")
  }

  parse(text) catch e { fail Failure.bad_input("{file.text()}: {e.message}") }
}

fn corrected_alone(inks: [Ink], target: Target, options: Options) -> List<InkResult> {
  claim are_within_limits(result, inks, options)
  claim has_only_steady_references(result, options)
  claim every own in result { own.outcome.verdict is not :kept(_) }

  inks.map(ink => {
    InkResult { ink, outcome: corrections.correct(ink, target, options.limits_for(ink)) }
  })
}

fn results_to_write(alone: [InkResult], gray_names: [Text], options: Options) -> List<InkResult> {
  proved require every own in alone { own.outcome.verdict is not :kept(_) }
  claim are_rightly_kept(result, alone, options)  // Rule 15.

  // Rule 17: gray inks that keep their curves are in balance.
  claim if is_any_gray_kept(result, gray_names) {
    now = grays.spread_now(grays.together(alone, gray_names), gray_names)
    is_not_over(now.points, options.max_gray_spread else 5.0)
  }

  proposed = grays.together(alone, gray_names)
  limit = options.good_enough else return proposed
  good_enough.keep_curves(proposed, gray_names, limit, options.gray_limit())
}

// Returns the exit code.
fn run(options: Options) -> u8 {
  claim if succeeds { io.save returned _ }

  unmeasured = load(options.curves, options.out, text => inputs.parse_curves(text))
  gray_names = options.gray_names(unmeasured)
  inks = load(options.readings, options.out, text => inputs.with_readings(unmeasured, text))
  target = match options.target {
    some(file) => load(file, options.out, text => inputs.parse_target(text))
    none => Target.newsprint()
  }

  alone = corrected_alone(inks, target, options)
  results = results_to_write(alone, gray_names, options)
  prove are_within_limits(results, inks, options)
  prove has_only_steady_references(results, options)
  balance = grays.balance_of(alone, results, gray_names, options.gray_limit())

  io.save(options.out.path(), outputs.table_csv(results)) catch e {
    fail Failure.write_failed(e.unquoted())
  }

  io.write_stdout(outputs.report(results, balance)) catch e {
    fail Failure.write_failed("the table was saved, but the report was lost: {e.unquoted()}")
  }

  if results.any(result => result.outcome.verdict is :refused(_)) { return 1 }
  if balance is some(gray) and not gray.is_within_limit { 4 } else { 0 }
}

fn report_error(exit_code: u8, message: Str) -> u8 {
  io.report(exit_code, "dotgain: {system.unquoted_line(message)}")
}

fn main() -> u8 {
  claim io.save.calls.size <= 1

  options = cli.read<Options>("dotgain") catch e { return cli.report(e) }
  run(options) catch failure {
    match failure {
      :bad_input(message) => report_error(2, message)
      :write_failed(message) => report_error(3, message)
    }
  }
}

// Rule 7: the table is the only file that's written, and it's replaced in one step.
claim never uses files except [files.read, io.save]

// Rule 7: it's saved to --out, and only once that's known not to be any of the inputs.
claim before io.save(path, _, _) {
  any cli.read<Options>(_, _, _, _, _) returned options {
    path == options.out.path()
      and io.is_same_file(options.curves.path(), path) returned false
      and io.is_same_file(options.readings.path(), path) returned false
      and if options.target is some(file) { io.is_same_file(file.path(), path) returned false }
  }
}

// What's saved is a table of results that obey these rules, with the command line's options.
claim before io.save(_, saved, _) {
  any cli.read<Options>(_, _, _, _, _) returned options {
    any outputs.table_csv(results) returned text {
      saved == text.bytes
        and has_each_ink_within_limits(results, options)  // Rules 1 to 5.
        and has_only_steady_references(results, options)  // Rule 5.
        and has_all_grays_or_none(results)                // Rule 11.
        and keeps_only_good_curves(results, options)      // Rule 15.
    }
  }
}

// The report is of the same results as the table.
claim before io.write_stdout(printed) {
  any outputs.report(results, _) returned report {
    any outputs.table_csv(tabled) returned _ {
      printed == report.bytes and identical(tabled, results)
    }
  }
}

// The results are of the inks that were read.
spec fn has_each_ink_within_limits(results: [InkResult], options: Options) -> Bool {
  any inputs.with_readings(_, _) returned inks { are_within_limits(results, inks, options) }
}

// There's a result for each ink, in order, and any new curve is within the limits in `options`.
spec fn are_within_limits(results: [InkResult], inks: [Ink], options: Options) -> Bool {
  results.size == inks.size and every at, ink in inks {
    five_percent = (5 * (ink.in_use.entries.size - 1) + 99) / 100
    results[at].ink == ink
      and if results[at].outcome.verdict is :corrected(correction) {
        corrections.obeys_step(correction, ink.in_use, options.max_step else five_percent)
          and corrections.has_steady_solids(ink, options.max_solid_spread)
      }
  }
}

// Unless an ink is refused, the solids that it's measured against are within --max-solid-spread.
spec fn has_only_steady_references(results: [InkResult], options: Options) -> Bool fails Refusal {
  every own in results {
    if own.outcome.verdict is not :refused(_) {
      chosen = own.ink.references(options.limits_for(own.ink))
      solids.are_within(chosen.solids, options.max_solid_spread)
    }
  }
}

// The inks that --gray names all have new curves, or all have their old ones.
spec fn has_all_grays_or_none(results: [InkResult]) -> Bool {
  any Options.gray_names(_, _) returned names { grays.is_all_or_none(results, names) }
}

// Each ink is judged by its own fit, from before any balancing.
spec fn keeps_only_good_curves(results: [InkResult], options: Options) -> Bool {
  any corrected_alone(_, _, _) returned alone { are_rightly_kept(results, alone, options) }
}

// An ink is only kept if --good-enough was given, and it prints within that at every level.
spec fn are_rightly_kept(results: [InkResult], alone: [InkResult], options: Options) -> Bool {
  results.size == alone.size and every at, own in alone {
    if results[at].outcome.verdict is :kept(_) {
      options.good_enough is some(limit) and good_enough.prints_within(own, limit)
    }
  }
}

spec fn is_any_gray_kept(results: [InkResult], names: [Text]) -> Bool {
  any own in results { names.has(own.ink.name) and own.outcome.verdict is :kept(_) }
}
