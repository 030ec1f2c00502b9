// The timestamp that a record may have in front of it. Only its shape matters.

pub const gaps = ascii_set(" \t")
const stamp_characters = ascii_set("0123456789-/:.,+TZ")

// Returns the size of the stamp that `text` starts with, if a space or a tab follows it.
pub inline fn stamp_size(text: [u8]) -> Size? {
  // This rules out most keys without a call, so that a log with no stamps hardly pays for them.
  if text.first() is not some('0'..='9' | '[') or not text.has(':') { return none }

  is_bracketed = text.starts_with("[")
  var end = try bare_stamp_end(text, if is_bracketed { 1 } else { 0 })
  if is_bracketed {
    if text.get(end) != ']' { return none }
    end += 1
  }

  if gaps.has(try text.get(end)) { end } else { none }
}

// Where a time ends, or a date, one space and a time.
fn bare_stamp_end(text: [u8], start: Size) -> Size? {
  first_end = try date_or_time_end(text, start)
  if text[start..first_end].has(':') { return first_end }
  if text.get(first_end) != ' ' { return none }

  end = try date_or_time_end(text, first_end + 1)
  if text[first_end + 1..end].has(':') { end } else { none }
}

fn date_or_time_end(text: [u8], start: Size) -> Size? {
  first = try text.get(start)
  if first.is_digit() { text.skip(start, stamp_characters) } else { none }
}
