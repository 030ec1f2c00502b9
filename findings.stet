// What a scan tells its caller.

import json

pub type Reason = rejected | repeated

// The log's first line is number 1.
pub data Alert { line_number: Size, key: Text, value: Text, reason: Reason }

// An unreadable line may hide a change to a watched key, so the caller has to decide what to do
// about it. It doesn't stop the scan, since nobody can mend a line of an append-only log.
pub type Finding = alert(Alert) | unreadable(line_number: Size)

// Values are quoted, so that one with control characters can't pass for another message.
pub Alert is Shown {
  fn text(self) -> Text {
    escape_unsafe("line {@line_number}: {@key} = {json.quote(@value)} was {@reason.name}")
  }
}

pub Finding is Shown {
  fn text(self) -> Text {
    match self {
      :alert(alert) => "{alert}"
      :unreadable(line_number) => "line {line_number}: not a readable key=value record"
    }
  }
}

// A finding in one of a rotated log's files, with the name that the caller opened it by.
pub data FileFinding { file: Text, finding: Finding }

pub FileFinding is Shown {
  fn text(self) -> Text { "{escape_unsafe(@file)} {@finding}" }
}

// JSON lets through some characters that end a line or steer a terminal. They're written as its
// escapes, so that a quoted value can still be read back exactly.
pub fn escape_unsafe(text: Str) -> Text {
  var escaped = ""
  for c in text.chars {
    if c.is_unsafe_to_print() {
      for unit in "{c}".to_utf16() { escaped.add("\\u{Int(unit).hex(4)}") }
    } else {
      escaped.push_char(c)
    }
  }

  escaped
}
