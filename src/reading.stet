// Reads the contents of the three files, for the command and for any other caller.

pub module

import json { Json }
import ./corrections { Correction }
import ./deal { Deal }
import ./json_text { Step, next_token, path_to, unquoted }
import ./reopening { Signed }

// Where a file's mistake is, and what's wrong there. The command prints it after the file's name.
pub data ReadError { explanation: Text }

pub ReadError is Shown {
  fn text(self) -> Text { @explanation }
}

pub fn read_deal(contents: [u8]) -> Deal fails ReadError { read<Deal>(contents) }

pub fn read_signed(contents: [u8]) -> Signed fails ReadError { read<Signed>(contents) }

pub fn read_corrections(contents: [u8]) -> List<Correction> fails ReadError {
  read<List<Correction>>(contents)
}

fn read<T: Json + Owned>(contents: [u8]) -> T fails ReadError {
  value = decode<T>(contents)

  // The JSON reader takes 21.000 for 21.00, but it refuses 0.001. Only the type knows whether
  // "21.000" is a figure or a name, so read it again with 0.001 there, which a name may be.
  if with_decimals_exposed(contents) is some(exposed) { _ = decode<T>(exposed) }
  value
}

// It's strict, since a misspelled field such as "cap" would otherwise change the payout.
fn decode<T: Json + Owned>(contents: [u8]) -> T fails ReadError {
  json.decode_strict<T>(contents) catch e { fail ReadError { explanation: explain(e, contents) } }
}

// Puts 0.001 for each value that has three digits after its point, in quotes if that was. Returns
// none if there's no such value.
fn with_decimals_exposed(contents: [u8]) -> List<u8>? {
  // Most files have nothing like one anywhere, and this is far quicker than going token by token.
  if not contents.has('\\') and not has_three_decimals(contents) { return none }

  var exposed = List<u8>(), copied: Size = 0, at: Size = 0
  while next_token(contents, at) is some(token) {
    at = token.end
    written = contents[token.start..token.end]
    if token.kind != :value or not spells_three_decimals(written) { continue }

    exposed.extend(contents[copied..token.start])
    exposed.extend(if written.starts_with("\"") { `"0.001"` } else { "0.001" })
    copied = token.end
  }

  if exposed.is_empty() { return none }
  exposed.extend(contents[copied..])
  exposed
}

// A string's point and digits may be written as escapes.
fn spells_three_decimals(value: [u8]) -> Bool {
  if value.has('\\') { has_three_decimals(unquoted(value)) } else { has_three_decimals(value) }
}

const digits = ascii_set("0123456789")

fn has_three_decimals(text: [u8]) -> Bool {
  (_, some(rest)) = text.cut('.') else return false
  rest.split('.').any(fraction => fraction.skip(0, digits) >= 3)
}

// In the JSON reader's path for a log, these mark the name of a category, a performance or a bill,
// an index, and an escape.
const misleading = ascii_set(`*[\`)

// The JSON reader's own path counts from 0, has each name as it's escaped in the file, and cuts a
// long one short.
fn explain(error: json.Error, contents: [u8]) -> Text {
  logged = error.logged_path()
  if logged.find_in(misleading) is none { return "{error}" }
  line = logged[logged.find_or_end(',')..]  // ", line 12", or nothing

  var explanation = "", names = List<Text>()
  for step in path_of(error, contents) {
    match step {
      :member(name) => names.push(printable(name))
      :item(index) => {
        // The only lists are a deal's "bonuses", and the corrections, which are a whole file.
        noun = if names.pop() is none { "correction" } else { "bonus" }
        explanation.add("{place(names, "")}{noun} {index + 1}: ")
        names.clear()
      }
    }
  }

  "{explanation}{place(names, line)}{error.reason}"
}

fn place(names: [Text], line: Str) -> Text {
  if names.is_empty() { "" } else { "\"{names.join(".")}{line}\": " }
}

fn path_of(error: json.Error, contents: [u8]) -> List<Step> {
  var path = path_to(contents, error.offset else panic("the reader says where a bad value is"))

  // The offset of a field that's missing is its object's.
  if error.cause == :missing {
    (whole, last) = error.path.cut_last('.')
    path.push(:member(last else whole))
  }

  path
}

// Escapes what would break the line or not be seen, so that a caller gets just what the command
// prints. The command does that by `system.unquoted_line`, which a library can't use.
fn printable(name: Str) -> Text {
  var text = ""
  for char in name.chars {
    if char.is_unsafe_to_print() and char != '\t' {
      raw = "{char}"
      quoted: LogLine = "{raw}"  // A LogLine puts this in quotes, and escapes it.
      text.add(quoted.trim_chars("\""))
    } else {
      text.push_char(char)
    }
  }

  text
}
