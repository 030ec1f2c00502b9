// Facts that the proofs of a scan need.

import ./progress { Progress }
import ./records { Watchlist, meaning }
import ./rules {
  Event, complete_lines, current_after, due, due_for_line, has_absorbed, has_values, is_borne_out,
  is_end_of_complete_lines, is_scan, record_count, records_between, still_has, was_held,
}

pub proof fn lines_before_last_feed(bytes: [u8], end: Int) {
  require 0 <= end < bytes.size, bytes[end] == '\n', not bytes[end + 1..].has('\n')
  claim complete_lines(bytes) == bytes[..end].parts('\n')

  parts_join(bytes[..end], '\n', bytes[end + 1..])
}

// Cutting bytes at the end of a line doesn't change what their lines are.
pub proof fn lines_join(first: [u8], second: [u8]) {
  require first.size == 0 or first[first.size - 1] == '\n'
  claim complete_lines(first + second) == complete_lines(first) + complete_lines(second)
}

// A read has few lines if it's short, or if only its last byte can be a line feed.
pub proof fn few_lines(bytes: [u8], limit: Int) {
  require limit >= 1, bytes.size <= limit or not bytes[..bytes.size - 1].has('\n')
  claim complete_lines(bytes).size <= limit
}

pub proof fn held_joins(
  start: Progress,
  middle: Progress,
  first: [List<u8>],
  second: [List<u8>],
  watched: Watchlist,
) {
  require has_values(start, first, watched, middle)
  claim every key: Text, value: Text {
    was_held(start, first + second, watched, key, value)
      == was_held(middle, second, watched, key, value)
  }
}

pub proof fn current_joins(
  start: Progress,
  middle: Progress,
  first: [List<u8>],
  second: [List<u8>],
  watched: Watchlist,
) {
  require has_values(start, first, watched, middle)
  decreases second.size
  claim every key: Text {
    if watched.includes(key) {
      current_after(start, first + second, watched, key)
        == current_after(middle, second, watched, key)
    }
  }

  if second.size > 0 {
    current_joins(start, middle, first, second[..second.size - 1], watched)
  }
}

proof fn line_joins<E>(
  start: Progress,
  middle: Progress,
  first: [List<u8>],
  second: [List<u8>],
  line: [u8],
  watched: Watchlist,
  accepts: fn(Str, Str) -> Bool fails E,
) {
  require has_absorbed(start, first, watched, middle)
  claim due_for_line(start, first + second, line, watched, accepts)
    == due_for_line(middle, second, line, watched, accepts)

  held_joins(start, middle, first, second, watched)
  current_joins(start, middle, first, second, watched)
}

proof fn due_joins<E>(
  start: Progress,
  middle: Progress,
  first: [List<u8>],
  second: [List<u8>],
  watched: Watchlist,
  accepts: fn(Str, Str) -> Bool fails E,
) {
  require has_absorbed(start, first, watched, middle)
  decreases second.size
  claim due(start, first + second, watched, accepts)
    == due(start, first, watched, accepts) + due(middle, second, watched, accepts)

  if second.last() is some(last) {
    earlier = second[..second.size - 1]
    due_joins(start, middle, first, earlier, watched, accepts)
    line_joins(start, middle, first, earlier, last, watched, accepts)
  }
}

// Two stretches of a log that are scanned in turn, such as two reads, make one correct scan.
pub proof fn stretches_join<E>(
  contents: [u8],
  start: Progress,
  middle: Progress,
  end: Progress,
  first_events: [Event],
  second_events: [Event],
  watched: Watchlist,
  accepts: fn(Str, Str) -> Bool fails E,
) {
  require is_scan(contents, start, middle, first_events, watched, accepts)
  require is_scan(contents, middle, end, second_events, watched, accepts)
  claim is_scan(contents, start, end, first_events + second_events, watched, accepts)

  first = contents[start.offset..middle.offset]
  second = contents[middle.offset..end.offset]
  lines_join(first, second)

  // The second scan's history is the first's, with what the first one examined.
  held_joins(start, middle, complete_lines(first), complete_lines(second), watched)
  current_joins(start, middle, complete_lines(first), complete_lines(second), watched)
  due_joins(start, middle, complete_lines(first), complete_lines(second), watched, accepts)
}

// What `Progress.examine` does with the bytes at its offset is a correct scan.
pub proof fn examining_is_scan<E>(
  contents: [u8],
  bytes: [u8],
  before: Progress,
  after: Progress,
  watched: Watchlist,
  accepts: fn(Str, Str) -> Bool fails E,
) {
  require appears_at(contents, bytes, before.offset)
  require is_end_of_complete_lines(bytes, after.offset - before.offset)
  require has_absorbed(before, complete_lines(bytes), watched, after)
  claim is_scan(
    contents,
    before,
    after,
    due(before, complete_lines(bytes), watched, accepts),
    watched,
    accepts,
  )

  used = after.offset - before.offset
  lines_join(bytes[..used], bytes[used..])
}

// The records in the bytes that were read at `middle` add to those that came before.
pub proof fn counts_join(
  contents: [u8],
  bytes: [u8],
  start: Int,
  middle: Int,
  end: Int,
  watched: Watchlist,
) {
  require 0 <= start <= middle, appears_at(contents, bytes, middle)
  require middle == start or contents[middle - 1] == '\n'
  require is_end_of_complete_lines(bytes, end - middle)
  claim records_between(contents, start, end, watched)
    == records_between(contents, start, middle, watched)
      + record_count(complete_lines(bytes), watched)

  used = end - middle
  lines_join(bytes[..used], bytes[used..])
  lines_join(contents[start..middle], bytes[..used])
  prove complete_lines(bytes) == complete_lines(bytes[..used])
}

pub proof fn current_is_borne_out(
  start: Progress,
  lines: [List<u8>],
  count: Int,
  key: Text,
  value: Text,
  watched: Watchlist,
) {
  require start.is_new(), 0 <= count <= lines.size
  decreases count
  claim (current_after(start, lines[..count], watched, key) == value)
    == still_has(lines, count, key, value, watched)

  if count > 0 {
    current_is_borne_out(start, lines, count - 1, key, value, watched)
  }
}

pub proof fn line_is_borne_out(
  start: Progress,
  lines: [List<u8>],
  at: Int,
  watched: Watchlist,
  accepts: fn(Str, Str) -> Bool,
) {
  require start.is_new(), 0 <= at < lines.size
  claim every event in due_for_line(start, lines[..at], lines[at], watched, accepts) {
    is_borne_out(event, lines, watched, accepts)
  }

  if meaning(lines[at], watched) is :change(key, value) {
    current_is_borne_out(start, lines, at, key, value, watched)
  }
}

pub proof fn stays_due(
  start: Progress,
  lines: [List<u8>],
  at: Int,
  event: Event,
  watched: Watchlist,
  accepts: fn(Str, Str) -> Bool,
) {
  require 0 <= at < lines.size
  require due_for_line(start, lines[..at], lines[at], watched, accepts).has(event)
  decreases lines.size
  claim due(start, lines, watched, accepts).has(event)

  if at < lines.size - 1 {
    stays_due(start, lines[..lines.size - 1], at, event, watched, accepts)
  }
}
