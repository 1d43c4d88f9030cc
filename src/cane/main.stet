// The command: reads the mill's two files, folds them with the library, and prints the report.
import cane { Report }
import cli
import io
import system
import time { Date }
import cane/accounts { BinKg, Terms }
import cane/input
import cane/log
import ./output

must only panic explicitly

// Reports how far each cane grower is ahead or behind, who may catch up and who must pause.
data Options {
  growers: cli.File,       // CSV of estimates and tolerances
  log: cli.File,           // CSV of turns and other events
  bin_kg: BinKg,           // what a refused bin would have held
  excuse_harvester: Bool,  // don't forfeit a turn that's lost to a harvester breakdown
  as_of: Date?,            // stop at the end of this day
}

Options is cli.Cli {
  growers as "GROWERS", log as "LOG", bin_kg as "--bin-kg KG", as_of as "--as-of DATE"
}

data Mistake { file: cli.File, message: Text }

fn make_report(options: Options) -> Report {
  terms = Terms { bin_kg: options.bin_kg, excuses_harvester: options.excuse_harvester }
  start = input.read_growers(io.read_text(options.growers.path()), terms) catch input.Invalid(e) {
    fail Mistake { file: options.growers, message: e.message }
  }

  entries = input.read_log(io.read_text(options.log.path())) catch input.Invalid(e) {
    fail Mistake { file: options.log, message: e.message }
  }

  folded = log.fold(start, entries, options.as_of) catch e {
    fail Mistake { file: options.log, message: "line {e.line}: {e.grower}: {e.problem.message}" }
  }

  folded.report()
}

// Prints the message on standard error, with any control characters escaped, and returns the code.
fn report_error(exit_code: u8, message: Str) -> u8 {
  io.report(exit_code, "cane: {system.unquoted_line(message)}")
}

fn main() -> u8 {
  options = cli.read<Options>("cane") catch e { return cli.report(e) }
  report = make_report(options) catch e {
    return match e {
      Mistake(mistake) => report_error(1, "{mistake.file.path()}: {mistake.message}")
      io.Error(error) => report_error(2, "{error}")
    }
  }

  io.with_stdout(add => add(output.as_tables(report))) catch e {
    return report_error(3, "the output is incomplete: {e}")
  }

  0
}
