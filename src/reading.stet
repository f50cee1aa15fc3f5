// Reads the contents of the three files, for the command and for any other caller.

pub module

import json { Json }
import ./corrections { Correction }
import ./deal { Deal }
import ./json_text { next_token, unquoted }
import ./reopening { Signed }

// Where a file's mistake is, and what's wrong there. The command prints it after the file's name.
pub data ReadError { explanation: Text }

pub ReadError is Shown {
  fn text(self) -> Text { @explanation }
}

pub fn read_deal(contents: [u8]) -> Deal fails ReadError { read<Deal>(contents) }

pub fn read_signed(contents: [u8]) -> Signed fails ReadError { read<Signed>(contents) }

pub fn read_corrections(contents: [u8]) -> List<Correction> fails ReadError {
  read<List<Correction>>(contents)
}

fn read<T: Json + Owned>(contents: [u8]) -> T fails ReadError {
  value = decode<T>(contents)

  // The JSON reader takes 21.000 for 21.00, but it refuses 0.001. Only the type knows whether
  // "21.000" is a figure or a name, so read it again with 0.001 there, which a name may be.
  if with_decimals_exposed(contents) is some(exposed) { _ = decode<T>(exposed) }
  value
}

// It's strict, since a misspelled field such as "cap" would otherwise change the payout.
fn decode<T: Json + Owned>(contents: [u8]) -> T fails ReadError {
  json.decode_strict<T>(contents) catch e { fail ReadError { explanation: explain(e) } }
}

// Puts 0.001 for each value that has three digits after its point, in quotes if that was. Returns
// none if there's no such value.
fn with_decimals_exposed(contents: [u8]) -> List<u8>? {
  var exposed = List<u8>(), copied: Size = 0, at: Size = 0
  while next_token(contents, at) is some(token) {
    at = token.end
    written = contents[token.start..token.end]
    if token.kind != :value or not has_three_decimals(written) { continue }

    exposed.extend(contents[copied..token.start])
    exposed.extend(if written.starts_with("\"") { `"0.001"` } else { "0.001" })
    copied = token.end
  }

  if exposed.is_empty() { return none }
  exposed.extend(contents[copied..])
  exposed
}

const digits = ascii_set("0123456789")

fn has_three_decimals(written: [u8]) -> Bool {
  if written.has('\\') { return digits_after_point(unquoted(written)) >= 3 }
  digits_after_point(written) >= 3
}

fn digits_after_point(text: [u8]) -> Size {
  (_, some(fraction)) = text.cut('.') else return 0
  fraction.skip(0, digits)
}

// An error prints as it would in a log, with * for the name of a category, a performance or a bill.
// These are the manager's own files, so put the name back, and keep the ", line 12" that follows.
fn explain(error: json.Error) -> Text {
  logged = error.logged_path()
  if not logged.has('*') { return "{error}" }
  "\"{error.path}{logged[logged.find_or_end(',')..]}\": {error.reason}"
}
