// Goes through JSON as it's written, for what the JSON reader doesn't tell. It checks no syntax, so
// give it only text in which the reader found no syntax error.

import json

pub type Kind = open_object | open_list | close | comma | colon | name | value

pub data Token { kind: Kind, start: Size, end: Size }

const blank = ascii_set(" \t\r\n")
const after_word = ascii_set(" \t\r\n,]}[\{")

// The first token that starts at or after `from`.
pub fn next_token(text: [u8], from: Size) -> Token? {
  require from <= text.size

  start = text.skip(from, blank)
  kind: Kind = match try text.get(start) {
    '{' => :open_object
    '[' => :open_list
    '}' | ']' => :close
    ',' => :comma
    ':' => :colon
    '"' => {
      end = string_end(text, start)
      is_name = text.get(text.skip(end, blank)) == ':'
      return Token { kind: if is_name { :name } else { :value }, start, end }
    }
    else => return Token { kind: :value, start, end: word_end(text, start) }
  }

  Token { kind, start, end: start + 1 }
}

fn string_end(text: [u8], start: Size) -> Size {
  var at = start + 1
  while text[at] != '"' {
    at += if text[at] == '\\' { 2 } else { 1 }
  }

  at + 1
}

// A word is a number, true, false, null or a byte-order mark.
fn word_end(text: [u8], start: Size) -> Size {
  start + (text[start..].find_in(after_word) else text.size - start)
}

// What a string says, without its quotes and escapes.
pub fn unquoted(string: [u8]) -> Text {
  json.unquote(string.utf8_lossy()) else panic("the reader found no syntax error")
}

// An item's index counts from 0.
pub type Segment = member(Text) | item(index: Int)

// The path from the top of the text to the value at `offset`. If that's inside a member's name,
// it ends at its object.
pub fn path_to(text: [u8], offset: Size) -> List<Segment> {
  // This has an entry for each list or object that's open, which is none between two members.
  var open = List<Segment?>(), at: Size = 0
  while next_token(text, at) is some(token) and token.end <= offset {
    at = token.end
    match token.kind {
      :open_object => open.push(none)
      :open_list => open.push(:item(0))
      :close => _ = open.pop()
      :name => open[open.size - 1] = :member(unquoted(text[token.start..token.end]))
      :comma => {
        edit segment = open[open.size - 1]
        segment = if segment is some(:item(index)) { :item(index + 1) } else { none }
      }
      :colon | :value => {}
    }
  }

  open.filter_map(segment => segment)
}
