// What a scan has to do, in terms that claims use. None of this is built.

import crc
import ./findings { Finding }
import ./progress { Progress }
import ./records { Watchlist, meaning }

// The lines that have their line feeds, which are left off.
pub spec fn complete_lines(bytes: [u8]) -> [List<u8>] {
  parts = bytes.parts('\n')
  parts[..parts.size - 1]
}

pub spec fn is_end_of_complete_lines(bytes: [u8], at: Int) -> Bool {
  0 <= at <= bytes.size and (at == 0 or bytes[at - 1] == '\n') and not bytes[at..].has('\n')
}

// A `Finding`, with no limit on its line number.
pub spec type Event = rejected(Int, Text, Text) | repeated(Int, Text, Text) | unreadable(Int)

pub spec fn event_of(finding: Finding) -> Event {
  match finding {
    :alert(alert) => match alert.reason {
      :rejected => :rejected(alert.line_number, alert.key, alert.value)
      :repeated => :repeated(alert.line_number, alert.key, alert.value)
    }
    :unreadable(line_number) => :unreadable(line_number)
  }
}

pub spec fn events_of(found: [Finding]) -> [Event] { found.map(event_of) }

// Whether the key held the value before `from`, or takes it in one of the lines that follow.
pub spec fn was_held(
  from: Progress,
  lines: [List<u8>],
  watched: Watchlist,
  key: Text,
  value: Text,
) -> Bool {
  from.remembers(key, value) or any line in lines { meaning(line, watched) == :change(key, value) }
}

// The value in the key's last record among the lines, or else the one that `from` knows.
pub spec fn current_after(
  from: Progress,
  lines: [List<u8>],
  watched: Watchlist,
  key: Text,
) -> Text? {
  last = lines.last() else return from.current_value(key)
  if meaning(last, watched) is :change(changed, value) and changed == key { return value }
  current_after(from, lines[..lines.size - 1], watched, key)
}

// The sizes only rule out texts that no program could hold.
pub spec fn is_rejected<E>(key: Text, value: Text, accepts: fn(Str, Str) -> Bool fails E) -> Bool {
  max(key.size, value.size) <= Size.max_items() and accepts(key, value) returns false
}

// What has to be reported about `line`, if it comes after `from` and the `earlier` lines.
pub spec fn due_for_line<E>(
  from: Progress,
  earlier: [List<u8>],
  line: [u8],
  watched: Watchlist,
  accepts: fn(Str, Str) -> Bool fails E,
) -> [Event] {
  opaque
  number = from.line_count + earlier.size + 1
  match meaning(line, watched) {
    :ignored => []
    :unreadable => [:unreadable(number)]
    :change(key, value) => {
      var events = List<Event>()
      if is_rejected(key, value, accepts) { events.push(:rejected(number, key, value)) }
      is_restated = current_after(from, earlier, watched, key) == value
      if was_held(from, earlier, watched, key, value) and not is_restated {
        events.push(:repeated(number, key, value))
      }

      events
    }
  }
}

// What has to be reported about the lines that follow `from`: each one's events, once and in order.
pub spec fn due<E>(
  from: Progress,
  lines: [List<u8>],
  watched: Watchlist,
  accepts: fn(Str, Str) -> Bool fails E,
) -> [Event] {
  last = lines.last() else return []
  earlier = lines[..lines.size - 1]
  due(from, earlier, watched, accepts) + due_for_line(from, earlier, last, watched, accepts)
}

// How many of these lines are records of watched keys.
pub spec fn record_count(lines: [List<u8>], watched: Watchlist) -> Int {
  lines.count(line => meaning(line, watched) is :change(_, _))
}

pub spec fn records_between(contents: [u8], start: Int, end: Int, watched: Watchlist) -> Int {
  opaque
  if not (0 <= start <= end <= contents.size) { return 0 }
  record_count(complete_lines(contents[start..end]), watched)
}

// Whether `after` has counted these lines since `before`, and has their values.
pub spec fn has_absorbed(
  before: Progress,
  lines: [List<u8>],
  watched: Watchlist,
  after: Progress,
) -> Bool {
  after.line_count == before.line_count + lines.size and has_values(before, lines, watched, after)
}

// Whether `after` remembers the values of `before` and of these lines, and no others, and has the
// right current value for each watched key.
pub spec fn has_values(
  before: Progress,
  lines: [List<u8>],
  watched: Watchlist,
  after: Progress,
) -> Bool {
  (every key: Text, value: Text {
    after.remembers(key, value) == was_held(before, lines, watched, key, value)
  })
    and every key: Text {
      if watched.includes(key) {
        after.current_value(key) == current_after(before, lines, watched, key)
      }
    }
}

// Whether the keys that aren't watched have the current values that they had.
pub spec fn keeps_unwatched(before: Progress, watched: Watchlist, after: Progress) -> Bool {
  every key: Text {
    watched.includes(key) or after.current_value(key) == before.current_value(key)
  }
}

// Whether going from `before` to `after`, and reporting `events`, is a correct scan of this log.
// The offset has stayed or moved on to just after a line feed, and the lines between were examined.
pub spec fn is_scan<E>(
  contents: [u8],
  before: Progress,
  after: Progress,
  events: [Event],
  watched: Watchlist,
  accepts: fn(Str, Str) -> Bool fails E,
) -> Bool {
  if not (before.offset <= after.offset <= contents.size) { return false }

  lines = complete_lines(contents[before.offset..after.offset])
  (after.offset == before.offset or contents[after.offset - 1] == '\n')
    and has_absorbed(before, lines, watched, after)
    and events == due(before, lines, watched, accepts)
}

// The last 4 KB before the offset. The size is README.md's, and isn't taken from the code.
pub spec fn tail_of(contents: [u8], offset: Int) -> [u8] {
  require 0 <= offset <= contents.size

  contents[max(0, offset - 4096)..offset]
}

// Whether the log reaches the offset, and its last 4 KB before that have this checksum.
pub spec fn has_tail(contents: [u8], offset: Int, checksum: u32) -> Bool {
  0 <= offset <= contents.size and crc.crc32_of(0, tail_of(contents, offset)) == checksum
}

// Whether someone who is paged, and opens the log at that line, will find what they were told.
// This is a check on `due`, so it mustn't be written in terms of that.
pub spec fn is_borne_out(
  event: Event,
  lines: [List<u8>],
  watched: Watchlist,
  accepts: fn(Str, Str) -> Bool,
) -> Bool {
  match event {
    :rejected(number, key, value) => watched.includes(key)
      and has_record(lines, number, key, value, watched)
      and is_rejected(key, value, accepts)
    :repeated(number, key, value) => watched.includes(key)
      and has_record(lines, number, key, value, watched)
      and any earlier in 1..number { has_record(lines, earlier, key, value, watched) }
      and not still_has(lines, number - 1, key, value, watched)
    :unreadable(number) =>
      1 <= number <= lines.size and meaning(lines[number - 1], watched) is :unreadable
  }
}

spec fn has_record(
  lines: [List<u8>],
  number: Int,
  key: Text,
  value: Text,
  watched: Watchlist,
) -> Bool {
  1 <= number <= lines.size and meaning(lines[number - 1], watched) == :change(key, value)
}

// Whether one of the first `count` lines gives the key this value, and no later one gives it any.
pub spec fn still_has(
  lines: [List<u8>],
  count: Int,
  key: Text,
  value: Text,
  watched: Watchlist,
) -> Bool {
  any number in 1..=count {
    has_record(lines, number, key, value, watched)
      and every line in lines[number..min(count, lines.size)] {
        not (meaning(line, watched) is :change(changed, _) and changed == key)
      }
  }
}
