// The timestamp that a record may have in front of it. Only its shape matters.

pub const gaps = ascii_set(" \t")
const stamp_characters = ascii_set("0123456789-/:.,+TZ")

// Returns the size of the stamp that `text` starts with, if a space or a tab follows it.
pub inline fn stamp_size(text: [u8]) -> Size? {
  claim every size: Int { (result == size) == has_stamp(text, size) }

  // This rules out most keys without a call, so that a log with no stamps hardly pays for them.
  if text.first() is not some('0'..='9' | '[') or not text.has(':') { return none }

  is_bracketed = text.starts_with("[")
  var end = try bare_stamp_end(text, if is_bracketed { 1 } else { 0 })
  if is_bracketed {
    if text.get(end) != ']' { return none }
    end += 1
  }

  if gaps.has(try text.get(end)) { end } else { none }
}

// Where a time ends, or a date, one space and a time.
fn bare_stamp_end(text: [u8], start: Size) -> Size? {
  first_end = try date_or_time_end(text, start)
  if text[start..first_end].has(':') { return first_end }
  if text.get(first_end) != ' ' { return none }

  end = try date_or_time_end(text, first_end + 1)
  if text[first_end + 1..end].has(':') { end } else { none }
}

fn date_or_time_end(text: [u8], start: Size) -> Size? {
  first = try text.get(start)
  if first.is_digit() { text.skip(start, stamp_characters) } else { none }
}

// The forms of stamp, for claims. These are from README.md, and share nothing with the code above.
spec fn is_date_or_time(text: [u8]) -> Bool {
  text.size > 0 and text[0] is '0'..='9' and every byte in text {
    byte is '0'..='9' | '-' | '/' | ':' | '.' | ',' | '+' | 'T' | 'Z'
  }
}

spec fn is_time(text: [u8]) -> Bool { is_date_or_time(text) and text.has(':') }
spec fn is_date(text: [u8]) -> Bool { is_date_or_time(text) and not text.has(':') }

spec fn is_bare_stamp(text: [u8]) -> Bool {
  is_time(text) or any at in 0..text.size {
    is_date(text[..at]) and text[at] == ' ' and is_time(text[at + 1..])
  }
}

pub spec fn is_stamp(text: [u8]) -> Bool {
  last = text.size - 1
  is_bare_stamp(text)
    or (last > 0 and text[0] == '[' and is_bare_stamp(text[1..last]) and text[last] == ']')
}

// Whether `text` starts with a stamp of this size, and then a space or a tab.
pub spec fn has_stamp(text: [u8], size: Int) -> Bool {
  0 < size < text.size and is_stamp(text[..size]) and text[size] is ' ' | '\t'
}

// Tries each size of stamp, up to the limit.
pub spec fn stamp_end(text: [u8], limit: Int) -> Int? {
  decreases limit
  claim match result {
    some(size) => has_stamp(text, size)
    none => every size in 0..=limit { not has_stamp(text, size) }
  }

  if limit <= 0 { return none }
  if has_stamp(text, limit) { limit } else { stamp_end(text, limit - 1) }
}
