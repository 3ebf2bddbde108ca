// Ids and addresses are kept as the council sent them, so they're made safe where they're shown.

// Spells out each control character, so that the text can't start a line or command a terminal.
pub fn printable(text: Str) -> Text {
  var shown = ""
  for c in text.chars {
    match c {
      '\n' => shown.add(`\n`)
      '\u{0}'..='\u{1f}' | '\u{7f}'..='\u{9f}' => shown.add("\\u\{{Int(c).hex(1)}}")
      else => shown.push_char(c)
    }
  }

  shown
}
