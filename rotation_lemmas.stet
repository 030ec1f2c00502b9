// Facts that the proofs of a scan across rotations need.

import ./progress { Progress }
import ./records { Watchlist }
import ./rotation_rules {
  NamedEvent, Part, alerts_in, at_line, due_after, due_before, first_count, first_offset,
  has_reached, in_file, is_scan_across, lines_before, lines_in, torn_notice, unnamed,
}
import ./rules { Event, complete_lines, due, due_for_line, has_values, is_scan }
import ./lemmas

proof fn line_is_renumbered<E>(
  parts: [Part],
  at: Int,
  from: Progress,
  now: Progress,
  lines: [List<u8>],
  line: [u8],
  watched: Watchlist,
  accepts: fn(Str, Str) -> Bool fails E,
) {
  spec earlier = lines_before(parts, at, from)
  spec events = due_for_line(from, earlier + lines, line, watched, accepts)

  require has_values(from, lines_before(parts, at, from), watched, now)

  claim events.map(event => at_line(event, now.line_count + lines.size + 1))
    == due_for_line(now, lines, line, watched, accepts)

  // A repeat depends on both the history and the current value, and `now` has each of them.
  lemmas.held_joins(from, now, earlier, lines, watched)
  lemmas.current_joins(from, now, earlier, lines, watched)
}

// What's due in a file depends only on the values that are carried into it.
proof fn due_carries_over<E>(
  parts: [Part],
  at: Int,
  from: Progress,
  now: Progress,
  lines: [List<u8>],
  watched: Watchlist,
  accepts: fn(Str, Str) -> Bool fails E,
) {
  require has_values(from, lines_before(parts, at, from), watched, now)
  decreases lines.size
  claim due_after(from, lines_before(parts, at, from), lines, now.line_count, watched, accepts)
    == due(now, lines, watched, accepts)

  if lines.last() is some(last) {
    others = lines[..lines.size - 1]
    due_carries_over(parts, at, from, now, others, watched, accepts)
    line_is_renumbered(parts, at, from, now, others, last, watched, accepts)
  }
}

// A correct scan of the file that has been reached makes a correct scan across the files.
pub proof fn scan_extends<E>(
  parts: [Part],
  at: Int,
  from: Progress,
  before: Progress,
  after: Progress,
  reported: [NamedEvent],
  added: [Event],
  watched: Watchlist,
  accepts: fn(Str, Str) -> Bool fails E,
) {
  require 0 <= at < parts.size, has_reached(parts, at, from, before, reported, watched, accepts)
  require is_scan(parts[at].contents, before, after, added, watched, accepts)
  claim is_scan_across(
    parts,
    at,
    from,
    after,
    reported + in_file(parts[at].name, added),
    watched,
    accepts,
  )

  earlier = lines_before(parts, at, from)
  lines = complete_lines(parts[at].contents[before.offset..after.offset])

  // The history carries over from the earlier files.
  lemmas.held_joins(from, before, earlier, lines, watched)

  // So do the current values.
  lemmas.current_joins(from, before, earlier, lines, watched)
  due_carries_over(parts, at, from, before, lines, watched, accepts)
}

// A file that has no more complete lines is done with, once any torn one has been reported.
pub proof fn leaving_reaches_next<E>(
  parts: [Part],
  at: Int,
  from: Progress,
  after: Progress,
  next: Progress,
  events: [NamedEvent],
  watched: Watchlist,
  accepts: fn(Str, Str) -> Bool fails E,
) {
  require 0 <= at < parts.size, is_scan_across(parts, at, from, after, events, watched, accepts)
  require after.offset <= parts[at].contents.size, not parts[at].contents[after.offset..].has('\n')
  require next.offset == 0, next.line_count == 0, has_values(after, [], watched, next)
  claim has_reached(
    parts,
    at + 1,
    from,
    next,
    events + torn_notice(parts[at], after.offset, after.line_count),
    watched,
    accepts,
  )

  (contents, start) = (parts[at].contents, first_offset(from, at))
  lemmas.lines_join(contents[start..after.offset], contents[after.offset..])
}

pub proof fn alerts_add_up(before: [NamedEvent], file: Text, added: [Event]) {
  claim alerts_in(unnamed(before + in_file(file, added)))
    == alerts_in(unnamed(before)) + alerts_in(added)
}

proof fn renumbering_keeps_alerts(events: [Event], number: Int) {
  decreases events.size
  claim alerts_in(events.map(event => at_line(event, number))) == alerts_in(events)

  if events.size > 0 { renumbering_keeps_alerts(events[..events.size - 1], number) }
}

pub proof fn numbering_changes_no_alert(
  start: Progress,
  earlier: [List<u8>],
  lines: [List<u8>],
  count: Int,
  watched: Watchlist,
  accepts: fn(Str, Str) -> Bool,
) {
  decreases lines.size
  claim alerts_in(due(start, earlier + lines, watched, accepts))
    == alerts_in(due(start, earlier, watched, accepts))
      + alerts_in(due_after(start, earlier, lines, count, watched, accepts))

  if lines.last() is some(last) {
    others = lines[..lines.size - 1]
    numbering_changes_no_alert(start, earlier, others, count, watched, accepts)
    events = due_for_line(start, earlier + others, last, watched, accepts)
    renumbering_keeps_alerts(events, count + lines.size)
    prove due(start, earlier + lines, watched, accepts)
      == due(start, earlier + others, watched, accepts) + events
  }
}

pub proof fn left_files_alert_as_one(
  parts: [Part],
  at: Int,
  start: Progress,
  watched: Watchlist,
  accepts: fn(Str, Str) -> Bool,
) {
  require 0 <= at <= parts.size
  decreases at
  claim alerts_in(unnamed(due_before(parts, at, start, watched, accepts)))
    == alerts_in(due(start, lines_before(parts, at, start), watched, accepts))

  if at > 0 {
    left = at - 1
    (earlier, lines) = (lines_before(parts, left, start), lines_in(parts, left, start))
    count = first_count(start, left)
    left_files_alert_as_one(parts, left, start, watched, accepts)
    numbering_changes_no_alert(start, earlier, lines, count, watched, accepts)
    alerts_add_up(
      due_before(parts, left, start, watched, accepts),
      parts[left].name,
      due_after(start, earlier, lines, count, watched, accepts),
    )

    prove alerts_in(
      unnamed(torn_notice(parts[left], first_offset(start, left), count + lines.size))
    ).size == 0
  }
}
