// Reads the contents of the three files, for the command and for any other caller.

pub module

import json { Json }
import ./corrections { Correction }
import ./deal { Deal }
import ./reopening { Signed }

// Where a file's mistake is, and what's wrong there. The command prints it after the file's name.
pub data ReadError { explanation: Text }

pub ReadError is Shown {
  fn text(self) -> Text { @explanation }
}

pub fn read_deal(contents: [u8]) -> Deal fails ReadError { read<Deal>(contents) }

pub fn read_signed(contents: [u8]) -> Signed fails ReadError { read<Signed>(contents) }

pub fn read_corrections(contents: [u8]) -> List<Correction> fails ReadError {
  read<List<Correction>>(contents)
}

// Reading is strict, since a misspelled field such as "cap" would otherwise change the payout.
fn read<T: Json + Owned>(contents: [u8]) -> T fails ReadError {
  json.decode_strict<T>(contents) catch e { fail ReadError { explanation: explain(e) } }
}

// An error prints as it would in a log, with * for the name of a category, a performance or a bill.
// These are the manager's own files, so put the name back, and keep the ", line 12" that follows.
fn explain(error: json.Error) -> Text {
  logged = error.logged_path()
  if not logged.has('*') { return "{error}" }
  "\"{error.path}{logged[logged.find_or_end(',')..]}\": {error.reason}"
}
