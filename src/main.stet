// suitability BANK APPLICATION [--amount AMOUNT] [--json]
import cli
import io
import json { Json }
import system
import ./bank { Bank, Terms }
import ./money { Amount }
import ./report { Report }
import ./review { Verdict }
import ./suitability { Application, Assessment, assess }

// Judges whether a purchase suits a customer. Exits with 0 if it's suitable, 1 if it's unsuitable,
// 2 for bad input, 3 if it needs clarification, and 4 if the output was lost.
data Options {
  bank: cli.File,         // the bank's products, criteria and scenarios, in JSON
  application: cli.File,  // the customer and her purchase, in JSON
  amount: Amount?,        // try this amount in place of the application's
  json: Bool,             // print JSON
}

Options is cli.Cli { bank as "BANK", application as "APPLICATION" }

const bad_input: u8 = 2
const output_lost: u8 = 4

table exit_code(verdict: Verdict) -> u8 {
  :suitable            => 0
  :unsuitable          => 1
  :needs_clarification => 3
}

data BadInput { message: Text }

// Unknown fields are refused, since a misspelled "locked_until" would free locked money.
fn load<T: Json + Owned>(file: cli.File) -> T {
  bytes = io.read(file.path()) catch e { fail BadInput { message: e.unquoted() } }
  json.decode_strict<T>(bytes) catch e {
    fail BadInput { message: "{file.text()}: {e.public_message()}" }
  }
}

fn run(options: Options) -> Assessment {
  terms = load<Terms>(options.bank)
  bank = Bank.new(terms) catch e { fail BadInput { message: "{options.bank.text()}: {e}" } }

  var application = load<Application>(options.application)
  if options.amount is some(amount) { application.purchase.amount = amount }
  assess(bank, application) catch e {
    fail BadInput { message: "{options.application.text()}: {e}" }
  }
}

fn main() -> u8 {
  options = cli.read<Options>("suitability") catch e { return cli.report(e) }
  assessment = run(options) catch e {
    return io.report(bad_input, "suitability: {system.unquoted_line(e.message)}")
  }

  report = Report.new(assessment)
  io.write_stdout(if options.json { report.to_json() } else { report.to_text() }) catch e {
    return io.report(output_lost, "suitability: the output is incomplete: {e}")
  }

  exit_code(report.verdict)
}
