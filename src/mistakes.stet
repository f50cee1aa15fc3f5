// Rewords the JSON reader's refusal of a file, so that it leads the manager to the mistake.

import json
import ./json_text { Segment, path_to }

// The reader's own wording counts from 0, has each name as it's escaped in the file, and hides a
// name that the manager chose. So it's kept only if its path has none of those.
pub fn explain(error: json.Error, contents: [u8]) -> Text {
  if has_plain_path(error) { return "{error}" }
  "{place(path_of(error, contents), line_of(error))}{error.reason}"
}

// The reader tells the next two things only in its path for a log, which reads as in
// `books.bills.*.amount, line 12` or `bonuses[1].amount`.

// False if the path has a hidden name (*), an index ([) or an escape (\).
fn has_plain_path(error: json.Error) -> Bool {
  not ["*", "[", `\`].any(mark => error.logged_path().contains(mark))
}

// The reader gives a line only if it hid a name, and never the first line.
fn line_of(error: json.Error) -> Int? {
  (_, number) = error.logged_path().cut_text(", line ")
  number?.to_int()
}

fn path_of(error: json.Error, contents: [u8]) -> List<Segment> {
  var path = path_to(contents, error.offset else panic("the reader says where a bad value is"))

  // The offset of a field that's missing is its object's.
  if error.cause == :missing {
    (whole, last) = error.path.cut_last('.')
    path.push(:member(last else whole))
  }

  path
}

// Has an arm for each list that the files can hold, whose items are counted from 1.
fn place(path: [Segment], line: Int?) -> Text {
  match path {
    [:item(index), ..] => "correction {index + 1}: {field(path[1..], line)}"
    [:member("bonuses"), :item(index), ..] => "bonus {index + 1}: {field(path[2..], line)}"
    [:member("deal"), :member("bonuses"), :item(_), ..] => "\"deal\": {place(path[1..], line)}"
    else => field(path, line)
  }
}

// As in `"books.bills.crew.amount, line 12": `. It's empty if the path is.
fn field(path: [Segment], line: Int?) -> Text {
  if path.is_empty() { return "" }

  names = path.map(segment => {
    :member(name) = segment else panic("the files have no other lists")
    printable(name)
  })

  on_line = if line is some(number) { ", line {number}" } else { "" }
  "\"{names.join(".")}{on_line}\": "
}

// Escapes what would break the line or not be seen, so that a caller gets just what the command
// prints. The command does that by `system.unquoted_line`, which a library can't use.
fn printable(name: Str) -> Text {
  var text = ""
  for char in name.chars {
    if char.is_unsafe_to_print() and char != '\t' {
      raw = "{char}"
      quoted: LogLine = "{raw}"  // A LogLine puts this in quotes, and escapes it.
      text.add(quoted.trim_chars("\""))
    } else {
      text.push_char(char)
    }
  }

  text
}
