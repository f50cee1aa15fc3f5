// Rewords the JSON reader's refusal of a file, so that it leads the manager to the mistake.

import json
import ./json_text { Segment, path_to }

// The reader's own wording counts from 0, has each name as it's escaped in the file, and hides a
// name that the manager chose. So it's kept only if its path has none of those.
pub fn explain(error: json.Error, contents: [u8]) -> Text {
  if has_plain_path(error) { return "{error}" }
  "{place(path_of(error, contents), line_of(error))}{error.reason}"
}

// The reader tells the next two things only in its path for a log, which reads as in
// `books.bills.*.amount, line 12` or `bonuses[1].amount`.

// False if the path has a hidden name (*), an index ([) or an escape (\).
fn has_plain_path(error: json.Error) -> Bool {
  not ["*", "[", `\`].any(mark => error.logged_path().contains(mark))
}

// The reader gives a line only if it hid a name, and never the first line.
fn line_of(error: json.Error) -> Int? {
  (_, number) = error.logged_path().cut_text(", line ")
  number?.to_int()
}

fn path_of(error: json.Error, contents: [u8]) -> List<Segment> {
  var path = path_to(contents, error.offset else panic("the reader says where a bad value is"))

  // The offset of a field that's missing is its object's.
  if error.cause == :missing {
    (whole, last) = error.path.cut_last('.')
    path.push(:member(last else whole))
  }

  path
}

// As in `"deal": bonus 2: "amount": `.
fn place(path: [Segment], line: Int?) -> Text {
  var items = "", names = List<Text>()
  for segment in path {
    match segment {
      :member(name) => names.push(printable(name))
      :item(index) => {
        items.add(item_place(names, index + 1))
        names.clear()
      }
    }
  }

  items + field_place(names, line)
}

// The corrections are a whole file, so no name leads to them. The only list that should have a name
// is a deal's "bonuses".
fn item_place(path_to_list: [Text], number: Int) -> Text {
  if path_to_list.is_empty() { return "correction {number}: " }

  path_to_deal = path_to_list[..path_to_list.size - 1]
  "{field_place(path_to_deal, none)}bonus {number}: "
}

// As in `"books.bills.crew.amount, line 12": `. It's empty if there are no names.
fn field_place(names: [Text], line: Int?) -> Text {
  if names.is_empty() { return "" }

  on_line = if line is some(number) { ", line {number}" } else { "" }
  "\"{names.join(".")}{on_line}\": "
}

// Escapes what would break the line or not be seen, so that a caller gets just what the command
// prints. The command does that by `system.unquoted_line`, which a library can't use.
fn printable(name: Str) -> Text {
  var text = ""
  for char in name.chars {
    if char.is_unsafe_to_print() and char != '\t' {
      raw = "{char}"
      quoted: LogLine = "{raw}"  // A LogLine puts this in quotes, and escapes it.
      text.add(quoted.trim_chars("\""))
    } else {
      text.push_char(char)
    }
  }

  text
}
