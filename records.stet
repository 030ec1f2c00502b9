// The log's format, and the choice of which keys matter.

import ./stamps { gaps, has_stamp, stamp_end, stamp_size }

const byte_order_mark = "\u{feff}"

// The keys that may cause alerts. Few start with a stamp, and knowing that none does saves a lookup
// for each stamped line.
pub type Watchlist { keys: Set<Text>, has_stamped_key: Bool }
  claim @has_stamped_key or every key in @keys { stamp_end(key, key.size) is none }

// No record could have this key, so watching it would silently watch nothing.
pub data InvalidKey { key: Text }

pub InvalidKey is Shown {
  fn text(self) -> Text { "no record can have the key \"{@key}\"" }
}

// Fails if a key is empty, has an `=`, a line feed or a zero byte in it, or has space or a
// byte-order mark that a record would lose.
pub fn Watchlist.new(keys: [Text]) -> Watchlist fails InvalidKey {
  claim succeeds == every key in keys { is_watchable(key) }
  claim if succeeds {
    every key: Text { result.includes(key) == keys.has(key) }
  }

  if keys.first_where(key => not is_possible_key(key)) is some(key) { fail InvalidKey { key } }
  Watchlist { keys: Set.of(keys), has_stamped_key: keys.any(key => stamp_size(key) is not none) }
}

pub fn Watchlist.has(self, key: Str) -> Bool { @keys.has(key) }

fn is_possible_key(key: Str) -> Bool {
  claim result == is_watchable(key)

  not key.is_empty()
    and not key.has('=')
    and not key.has('\n')
    and not key.has(0)
    and unpadded(key) == key.bytes
}

// What one line of the log means to someone who watches certain keys.
pub type Line = change(key: Str, value: Str) | ignored | unreadable

// Reads a line, without its line feed. The value of a key that isn't watched needn't be text.
// Without `inline`, a program that scans from two places would be a tenth slower.
pub inline fn read_line(line: [u8], watched: Watchlist) -> Line {
  claim match result {
    :change(key, value) => meaning(line, watched) == :change(key, value)
    :ignored => meaning(line, watched) is :ignored
    :unreadable => meaning(line, watched) is :unreadable
  }

  // A zero byte comes from a crash or from UTF-16, so a watched key may be hidden in the line.
  if line.has(0) { return :unreadable }

  (before, after) = line.cut('=')
  value_bytes = after else return if unpadded(before).is_empty() { :ignored } else { :unreadable }
  key_bytes = key_in(before, watched)
  if key_bytes.is_empty() { return :unreadable }

  key = key_bytes.utf8() else return unwatched_line(key_bytes, watched)
  if not watched.has(key) { return unwatched_line(key_bytes, watched) }
  value = value_bytes.utf8() else return :unreadable
  :change(key, value.trim())
}

// `export tls` can't be told from a key with a space in it, so it's reported if `tls` is watched.
fn unwatched_line(key: [u8], watched: Watchlist) -> Line {
  // Most keys have no gap, and this finds that out much faster than the search from the end.
  if key.find_in(gaps) is none { return :ignored }

  gap = key.find_last_where(byte => gaps.has(byte)) else return :ignored
  if key[gap + 1..].utf8() is some(word) and watched.has(word) { :unreadable } else { :ignored }
}

// The key in what a line has before its `=`. A stamp has no `=`, so all of it is in that part.
inline fn key_in(before: [u8], watched: Watchlist) -> [u8] {
  claim result == key_meant_by(before, watched)

  // With its padding gone, a stamp that has nothing after it isn't one, and so is the key.
  whole = unpadded(before)
  prove whole == without_padding(before)
  size = stamp_size(whole) else return whole
  prove stamp_end(whole, whole.size) == size
  prove watched.has_stamped_key or not is_watched(whole, watched)
  if watched.has_stamped_key and whole.utf8() is some(key) and watched.has(key) { return whole }
  prove whole[whole.skip(size, gaps)..] == after_gap(whole[size..])
  unpadded(whole[whole.skip(size, gaps)..])
}

// Some Windows tools begin a file with a byte-order mark, which would otherwise hide its first key.
fn unpadded(text: [u8]) -> [u8] { (text.strip_prefix(byte_order_mark) else text).trim() }

// A `Line`, for claims.
pub spec type Meaning = change(key: Text, value: Text) | ignored | unreadable

pub spec fn meaning(line: [u8], watched: Watchlist) -> Meaning {
  opaque

  claim if result is :change(key, _) { watched.includes(key) }

  if line.has(0) { return :unreadable }

  (before, after) = line.cut('=')
  rest = after else return if without_lead(before).size == 0 { :ignored } else { :unreadable }
  key_bytes = key_meant_by(before, watched)
  if key_bytes.size == 0 { return :unreadable }

  unwatched: Meaning = if ends_in_watched_key(key_bytes, watched) { :unreadable } else { :ignored }
  key = key_bytes.utf8() else return unwatched
  if not watched.keys.has(key) { return unwatched }
  value = rest.utf8() else return :unreadable
  :change(key, value.trim())
}

const spaces = ascii_set(" \t\n\r\u{c}")

// What's left after any byte-order mark and space.
pub spec fn without_lead(text: [u8]) -> [u8] {
  (text.strip_prefix("\u{feff}") else text).trim_start_chars(spaces)
}

pub spec fn after_gap(text: [u8]) -> [u8] { text.trim_start_chars(ascii_set(" \t")) }

pub spec fn without_trail(text: [u8]) -> [u8] { text.trim_end_chars(spaces) }
pub spec fn without_padding(text: [u8]) -> [u8] { without_trail(without_lead(text)) }

pub spec fn is_watched(text: [u8], watched: Watchlist) -> Bool {
  text.utf8() is some(key) and watched.includes(key)
}

// The key that `key_in` has to find. It's what a line has before its `=`, without its padding.
// Unless that's a watched key, it also loses its first stamp, if there's more after that.
pub spec fn key_meant_by(before: [u8], watched: Watchlist) -> [u8] {
  whole = without_padding(before)
  if not is_watched(whole, watched) and stamp_end(whole, whole.size) is some(end) {
    without_padding(after_gap(whole[end..]))
  } else {
    whole
  }
}

// Whether the part of `key` after its last space or tab is a watched key.
spec fn ends_in_watched_key(key: [u8], watched: Watchlist) -> Bool {
  any at in 0..key.size {
    key[at] is ' ' | '\t'
      and key[at + 1..].utf8() is some(word)
      and not word.has(' ')
      and not word.has('\t')
      and watched.includes(word)
  }
}

pub spec fn Watchlist.includes(self, key: Str) -> Bool { @keys.has(key) }

pub spec fn is_watchable(key: [u8]) -> Bool {
  key.size > 0
    and not key.has('=')
    and not key.has('\n')
    and not key.has(0)
    and not key[0].is_space()
    and not key[key.size - 1].is_space()
    and not key.starts_with("\u{feff}")
}

// Whether a line that has this before its `=` loses a stamp.
pub spec fn is_stamped(before: [u8], watched: Watchlist) -> Bool {
  whole = without_padding(before)
  not is_watched(whole, watched) and any size in 0..whole.size { has_stamp(whole, size) }
}

pub spec fn is_gap(text: [u8]) -> Bool {
  text.size > 0 and every byte in text { byte is ' ' | '\t' }
}

// A byte-order mark only counts as one at the very start of a line.
pub spec fn has_indented_mark(text: [u8]) -> Bool {
  after_gap(text).size < text.size and after_gap(text).starts_with("\u{feff}")
}
