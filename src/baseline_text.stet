// Writes a baseline's entries as lines for version control, and reads them back.

import json
import ./baseline { Entry }

// A line of a baseline's text isn't an entry, a comment or blank. The first line is number 1.
pub data InvalidLine { line_number: Int }

InvalidLine is Shown {
  fn text(self) -> Text {
    "line {@line_number} of the baseline isn't FUNCTION -> TARGET"
  }
}

pub fn write_entries(entries: [Entry]) -> Text {
  var text = ""
  for entry in entries {
    text.add("{written(entry.function)} -> {written(entry.target)}\n")
  }

  text
}

fn written(name: Str) -> Text {
  if needs_quotes(name) { json.quote(name) } else { name }
}

fn needs_quotes(name: Str) -> Bool {
  name.is_empty() or name[0] == '#' or name.bytes.any(byte => byte is 0..=' ' | '"' | 0x7f)
}

pub fn read_entries(text: Str) -> List<Entry> fails InvalidLine {
  var entries = List<Entry>()

  // `lines` would drop a byte order mark, which a name may begin with.
  unix = text.replace("\r\n", "\n")
  for at, padded in unix.split('\n').list() {
    line = padded.trim_chars(" ")
    if line.trim_chars(ascii_set(" \t")).is_empty() or line.starts_with("#") { continue }
    entries.push(entry_in(line) else fail InvalidLine { line_number: at + 1 })
  }

  entries
}

// The line has no spaces at its ends.
fn entry_in(line: Str) -> Entry? {
  end = try name_end(line)
  arrow = try line[end..].strip_prefix(" ")
  target = try arrow.trim_chars(" ").strip_prefix("-> ")
  Entry { function: try name_in(line[..end]), target: try name_in(target.trim_chars(" ")) }
}

// A name ends with its closing quote, or else at the first space.
fn name_end(line: Str) -> Size? {
  if not line.starts_with("\"") { return line.find(' ') }

  var is_escaped = false
  for at in 1..line.size {
    if line[at] == '"' and not is_escaped { return at + 1 }
    is_escaped = line[at] == '\\' and not is_escaped
  }

  none
}

fn name_in(word: Str) -> Text? {
  if not needs_quotes(word) { return word }

  // `unquote` would skip white space at the ends, and read half a surrogate pair as another name.
  is_quoted = word.starts_with("\"") and word.ends_with("\"")
  if is_quoted and not json.has_lone_surrogate(word) { json.unquote(word) } else { none }
}
