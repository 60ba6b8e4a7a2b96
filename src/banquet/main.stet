// banquet [--json] CONTRACT EVENT
//
// Reads a contract and an event from JSON files, and prints the bill.
must only panic explicitly

import banquet { Contract, Event }
import cli
import io
import json { Json }
import system
import banquet/statement

// Prices a banquet against its contract's guarantees and spending minimum.
data Options {
  contract: cli.File,  // the contract, in JSON
  event: cli.File,     // the reductions, attendance and resold rooms, in JSON
  is_json: Bool,       // print the bill as JSON
}

Options is cli.Cli {
  contract as "CONTRACT", event as "EVENT", is_json as "--json"
}

// The ways that a run can fail. Each one holds the message for the user.
type Failure = refused(Text) | read_failed(Text) | write_failed(Text)

// Unknown fields are refused, since a misspelled "resold" would be charged as a shortfall.
fn load<T: Json + Owned>(file: cli.File) -> T {
  source = io.read(file.path()) catch e { fail Failure.read_failed("{e}") }
  json.decode_strict<T>(source) catch e { fail Failure.refused("{file}: {e}") }
}

fn run(options: Options) {
  // What's printed is the bill that was priced, whole and with nothing added.
  claim if succeeds and not options.is_json {
    any banquet.price(_, _) returned bill { io.printed() == statement.render(bill).bytes }
  }

  contract = load<Contract>(options.contract)
  event = load<Event>(options.event)
  bill = banquet.price(contract, event) catch refusal { fail Failure.refused(refusal.text()) }
  output = if options.is_json {
    json.pretty(json.encode(bill)) + "\n"
  } else {
    statement.render(bill)
  }

  io.with_stdout(printer => printer(output)) catch e {
    fail Failure.write_failed("the output is incomplete: {e.text()}")
  }
}

// Prints the message on standard error, with any control characters escaped, and returns the code.
fn report_error(exit_code: u8, message: Str) -> u8 {
  io.report(exit_code, "banquet: {system.unquoted_line(message)}")
}

fn main() -> u8 {
  options = cli.read<Options>("banquet") catch e { return cli.report(e) }
  run(options) catch failure {
    return match failure {
      :refused(message) => report_error(1, message)
      :read_failed(message) => report_error(2, message)
      :write_failed(message) => report_error(3, message)
    }
  }

  0
}
