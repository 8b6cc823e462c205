// Prints a figure's name. A name can be any text, such as a respondent's own answer, so one that
// could pass for more than a name is put in quotes.

import json
import unicode

// For a name that stands alone, as on a line of the report.
pub fn label(name: Str) -> Text {
  if could_mislead(name) { quoted(name) } else { name }
}

// For a name in a place, where a slash separates names and a semicolon separates places.
pub fn label_in_place(name: Str) -> Text {
  if name.has('/') or name.has(';') { quoted(name) } else { label(name) }
}

// It could break or rewrite its line, or its start could pass for an indent or an opening quote.
fn could_mislead(name: Str) -> Bool {
  chars = name.char_list()
  first = chars.first() else return false
  first == '"' or could_look_blank(first) or chars.any(char => char.is_unsafe_to_print())
}

// That depends on the font, so outside ASCII only letters, numbers, punctuation, and math and
// currency symbols are trusted. Even so, a few letters are invisible.
fn could_look_blank(char: Char) -> Bool {
  if Int(char) < 128 { return char.is_space() }

  category = unicode.category(char)
  is_trusted = category.label[0] is 'L' | 'N' | 'P' or category is :math_symbol | :currency_symbol
  not is_trusted or unicode.is_default_ignorable(char)
}

// This is a JSON string, but JSON lets some unsafe characters through, so those are escaped too.
fn quoted(name: Str) -> Text {
  var text = ""
  for char in json.quote(name).chars {
    if char.is_unsafe_to_print() {
      for unit in "{char}".to_utf16() { text.add("\\u{Int(unit).hex(4)}") }
    } else {
      text.push_char(char)
    }
  }

  text
}
