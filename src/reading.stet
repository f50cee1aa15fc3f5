// Reads the contents of the three files, for the command and for any other caller.

pub module

import json { Json }
import ./corrections { Correction }
import ./deal { Deal }
import ./decimals { with_decimals_exposed }
import ./mistakes { explain }
import ./reopening { Signed }

// Where a file's mistake is, and what's wrong there. The command prints it after the file's name.
pub data ReadError { explanation: Text }

pub ReadError is Shown {
  fn text(self) -> Text { @explanation }
}

pub fn read_deal(contents: [u8]) -> Deal fails ReadError { read<Deal>(contents) }

pub fn read_signed(contents: [u8]) -> Signed fails ReadError { read<Signed>(contents) }

pub fn read_corrections(contents: [u8]) -> List<Correction> fails ReadError {
  read<List<Correction>>(contents)
}

fn read<T: Json + Owned>(contents: [u8]) -> T fails ReadError {
  value = decode<T>(contents)

  // The JSON reader takes 21.000 for 21.00, but it refuses 0.001. Only the type knows whether
  // "21.000" is a figure or a name, so read it again with 0.001 there, which a name may be.
  if with_decimals_exposed(contents) is some(exposed) { _ = decode<T>(exposed) }
  value
}

// It's strict, since a misspelled field such as "cap" would otherwise change the payout.
fn decode<T: Json + Owned>(contents: [u8]) -> T fails ReadError {
  json.decode_strict<T>(contents) catch e { fail ReadError { explanation: explain(e, contents) } }
}
