// The command. It reads three JSON files, calls the library and prints what that returns.
import cli
import format
import io
import json { Json }
import system
import ./itemized { Itemized, Items, itemize }
import ./reading { ReadError, read_corrections, read_deal, read_signed }
import ./reopening { ReopenError, Reopening, reopen }
import ./statement { itemized_statement, statement }

// Revises a signed show settlement, and prints a supplemental one for each party.
data Options {
  deal: cli.File,
  signed: cli.File,
  corrections: cli.File,
  print: Output = :statement,  // signed is the SIGNED file for a later reopening
  itemize: Bool = false,       // also list the performances, the bills and what each correction did
}

type Output = statement | json | signed

Options is cli.Cli {
  deal as "DEAL",
  signed as "SIGNED",
  corrections as "CORRECTIONS",
  print as "--print",
  itemize as "--itemize"
}

table Trouble | exit_code: u8 {
  refused     | 1
  unreadable  | 2
  output_lost | 3
}

data Failure { trouble: Trouble, message: Text }

fn load<T: Owned>(file: cli.File, reader: fn([u8]) -> T fails ReadError) -> T {
  contents = io.read(file.path()) catch e { fail Failure { trouble: :unreadable, message: "{e}" } }
  reader(contents) catch e {
    fail Failure { trouble: :refused, message: "{file.path()}: {e}" }
  }
}

// A later reopening starts from this, and would pay for any figure that was lost on the way.
fn as_json<T: Json + Owned>(value: T) -> Text {
  claim json.means(result, value)

  json.pretty(json.encode(value)) + "\n"
}

// A reopening's own fields, and one more.
data ItemizedJson { reopening: format.Flat<Reopening>, itemized: Items }

ItemizedJson is Json

// This isn't `as_json`, since no claim can say what the JSON of a `Flat` means.
fn itemized_json(take itemized: Itemized) -> Text {
  items = itemized.items()
  whole = ItemizedJson { reopening: format.Flat(itemized.reopening), itemized: items }
  json.pretty(json.encode(whole)) + "\n"
}

fn output_for(options: Options) -> Text {
  deal = load(options.deal, read_deal)
  signed = load(options.signed, read_signed)
  corrections = load(options.corrections, read_corrections)
  if options.itemize and options.print != :signed {
    itemized = itemize(deal, signed, corrections) catch e { fail refusal(e) }
    return if options.print == :json {
      itemized_json(itemized)
    } else {
      itemized_statement(itemized)
    }
  }

  reopened = reopen(deal, signed, corrections) catch e { fail refusal(e) }
  match options.print {
    :statement => statement(reopened)
    :json => as_json(reopened)
    :signed => as_json(reopened.to_sign)
  }
}

fn refusal(error: ReopenError) -> Failure { Failure { trouble: :refused, message: "{error}" } }

fn run(options: Options) {
  output = output_for(options)
  io.with_stdout(add => add(output)) catch e {
    fail Failure { trouble: :output_lost, message: "the output is incomplete: {e}" }
  }
}

fn main() -> u8 {
  options = cli.read<Options>("reopen") catch e { return cli.report(e) }
  run(options) catch failure {
    return io.report(failure.trouble.exit_code, "reopen: {system.unquoted_line(failure.message)}")
  }

  0
}
