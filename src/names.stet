// The names of a file's players, innings, sides and matches. Spellings that differ only in their
// spaces, in invisible characters or in how an accent was typed are one name.
import unicode
import ./input { bad_line }

const padding = ascii_set(" \t")

// Each spelling that's been met, and its plain form, leads to the name as it was first written.
pub type Names { by_spelling: Map<Text, Text> }

pub fn Names.new() -> Names { Names { by_spelling: Map() } }

pub fn Names.read(edit self, line: Int, column: Str, cell: Str) -> Text {
  if @by_spelling.get(cell) is some(name) { return name }

  // The cell is trimmed again, since a mark at either end will have kept the padding beside it.
  unmarked = without_direction_marks(cell)
  spelling = unmarked.trim_chars(padding)

  // Names are printed in reports, so they mustn't be able to break a line or control a terminal.
  if looks_empty(spelling) or spelling.chars.any(char => char.is_unsafe_to_print()) {
    fail bad_line(line, "{column}: must be a name, with no control characters")
  }

  name = @by_spelling.get_or_insert(plain_form(spelling), unicode.trim(spelling))
  @by_spelling[cell] = name
  name
}

// These often come with a pasted Urdu, Arabic or Hebrew name.
fn without_direction_marks(cell: Str) -> Text {
  var text = ""
  for char in cell.chars {
    if char is not '\u{200e}' | '\u{200f}' | '\u{61c}' { text.push_char(char) }
  }

  text
}

pub fn looks_empty(cell: Str) -> Bool {
  cell.chars.all(char => char.is_space() or unicode.is_default_ignorable(char))
}

// This is only for comparing. Some scripts need their invisible joiners to be printed properly.
pub fn plain_form(spelling: Str) -> Text {
  var visible = ""
  for char in spelling.chars {
    if not unicode.is_default_ignorable(char) { visible.push_char(char) }
  }

  unicode.nfc(unicode.words(visible).join(" "))
}
