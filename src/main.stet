// demurrage [--charges] LOG TERMS
//
// Prints the statement for one barge's stay, or else what's wrong with the two files.
import cli
import io
import printf
import ./charge { Money }
import ./event_log
import ./facts
import ./input { Problem, Rejected }
import ./laytime
import ./statement
import ./terms

// Prints a barge's statement of time counted, time excused and demurrage owed.
data Options {
  log: cli.File,    // the port's event log, as CSV
  terms: cli.File,  // the charter's terms
  charges: Bool,    // show what each period on demurrage costs
}

Options is cli.Cli { log as "LOG", terms as "TERMS" }

pub type Refusal = bad_log(Rejected) | bad_terms(Rejected)

// Makes the statement from the text of the two files.
fn build_statement(log_text: Str, terms_text: Str, shows_charges: Bool = false) -> Text {
  // Whatever the two files are read as, the bill is for the minutes counted beyond the allowance.
  claim if succeeds {
    terms.parse(terms_text) returns charter
      and event_log.parse(log_text, charter.port_zone, charter.causes) returns entries
      and facts.establish(entries, charter) returns established
      and any owed: Money {
        charter.rate.comes_to(laytime.minutes_over(established.stay), owed)
          and statement.bills(result, owed, charter.rate.currency)
      }
  }

  // Files that the readers accept always get a statement, unless its amount is too large to hold.
  claim if terms.parse(terms_text) returns charter
      and event_log.parse(log_text, charter.port_zone, charter.causes) returns entries
      and facts.establish(entries, charter) returns established
      and charter.rate.amount.units * laytime.minutes_over(established.stay)
        <= Int.max_value() * charter.rate.per.minutes {
    succeeds
  }

  charter = terms.parse(terms_text) catch e { fail Refusal.bad_terms(e) }
  established = facts.establish(
    event_log.parse(log_text, charter.port_zone, charter.causes),
    charter,
  ) catch e {
    fail Refusal.bad_log(e)
  }

  sheet = laytime.divide(established.stay)
  owed = charter.rate.charge_for(sheet.totals.demurrage) else {
    problem = Problem { message: "at this rate, the amount owed is too large to work out" }
    fail Refusal.bad_terms(Rejected { problems: [problem] })
  }

  statement.render(charter, established, sheet, owed, shows_charges)
}

fn print_problems(file: cli.File, rejected: Rejected) {
  for problem in rejected.problems {
    name: Str = file.setting()
    place: Text = if problem.line is some(line) { "{name}:{line}" } else { name }
    io.print_error(printf.replace_control_chars("{place}: {problem.message}"))
  }
}

fn main() -> u8 {
  // It prints a statement only if one was made, and then exits with 0 only if it's all printed.
  claim before io.with_stdout(_) { build_statement returned _ }
  claim every build_statement(_, _, _) returned made { result != 0 or io.printed() == made }
  claim if build_statement failed _ { result == 1 and io.printed() == "" }

  // A good command line exits with 0 only with a statement, made from all of the two named files.
  claim result != 0 or not (cli.read<Options>(_) returned _) or build_statement returned _
  claim before build_statement(log, charter, _) {
    any cli.read<Options>(_) returned given {
      (any io.read_text(path, _) returned contents { path == given.log.path() and contents == log })
        and any io.read_text(path, _) returned contents {
          path == given.terms.path() and contents == charter
        }
    }
  }

  options = cli.read<Options>("demurrage") catch e { return cli.report(e) }
  (log_text, terms_text) = (
    io.read_text(options.log.path()),
    io.read_text(options.terms.path()),
  ) catch e {
    return io.report(2, "demurrage: {e}")
  }

  text = build_statement(log_text, terms_text, options.charges) catch refusal {
    match refusal {
      :bad_log(rejected) => print_problems(options.log, rejected)
      :bad_terms(rejected) => print_problems(options.terms, rejected)
    }

    return io.report(1, "demurrage: no statement was made")
  }

  io.with_stdout(add => add(text)) catch e {
    return io.report(3, "demurrage: the statement is incomplete: {e}")
  }

  0
}
