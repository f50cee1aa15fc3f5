// Finds the values in a file that are written with a third decimal, such as 21.000.

import ./json_text { next_token, unquoted }

// Puts 0.001 for each value that has three digits after its point, in quotes if that was. Returns
// none if there's no such value.
pub fn with_decimals_exposed(contents: [u8]) -> List<u8>? {
  // Most files have nothing like one anywhere, and this is far quicker than going token by token.
  if not contents.has('\\') and not has_three_decimals(contents) { return none }

  var exposed = List<u8>(), copied: Size = 0, at: Size = 0
  while next_token(contents, at) is some(token) {
    at = token.end
    written = contents[token.start..token.end]
    if token.kind != :value or not spells_three_decimals(written) { continue }

    exposed.extend(contents[copied..token.start])
    exposed.extend(if written.starts_with("\"") { `"0.001"` } else { "0.001" })
    copied = token.end
  }

  if exposed.is_empty() { return none }
  exposed.extend(contents[copied..])
  exposed
}

// A string's point and digits may be written as escapes.
fn spells_three_decimals(value: [u8]) -> Bool {
  if value.has('\\') { has_three_decimals(unquoted(value)) } else { has_three_decimals(value) }
}

const digits = ascii_set("0123456789")

fn has_three_decimals(text: [u8]) -> Bool {
  (_, some(rest)) = text.cut('.') else return false
  rest.split('.').any(fraction => fraction.skip(0, digits) >= 3)
}
