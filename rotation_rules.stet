// What a scan across rotations has to do, in terms that claims use. None of this is built.
// `parts` are a log's files from the place on, and `from` is where the scan began in the first.

import ./findings { FileFinding }
import ./progress { Progress }
import ./records { Watchlist }
import ./rules { Event, complete_lines, due_for_line, event_of, has_values }

pub data Part { name: Text, contents: List<u8> }
pub spec data NamedEvent { file: Text, event: Event }

pub spec fn named_events(found: [FileFinding]) -> [NamedEvent] {
  found.map(named => NamedEvent { file: named.file, event: event_of(named.finding) })
}

pub spec fn in_file(file: Text, events: [Event]) -> [NamedEvent] {
  events.map(event => NamedEvent { file, event })
}

pub spec fn at_line(event: Event, number: Int) -> Event {
  match event {
    :rejected(_, key, value) => :rejected(number, key, value)
    :repeated(_, key, value) => :repeated(number, key, value)
    :unreadable(_) => :unreadable(number)
  }
}

// The offset and the line count at which the scan of a file begins.
pub spec fn first_offset(from: Progress, at: Int) -> Int {
  if at == 0 { from.offset } else { 0 }
}

pub spec fn first_count(from: Progress, at: Int) -> Int {
  if at == 0 { from.line_count } else { 0 }
}

// The complete lines that a file has from there on.
pub spec fn lines_in(parts: [Part], at: Int, from: Progress) -> [List<u8>] {
  part = parts.get(at) else return []
  complete_lines(part.contents[min(first_offset(from, at), part.contents.size)..])
}

// The complete lines of the files before this one, as one log would have them.
pub spec fn lines_before(parts: [Part], at: Int, from: Progress) -> [List<u8>] {
  if at <= 0 { return [] }
  lines_before(parts, at - 1, from) + lines_in(parts, at - 1, from)
}

// What one log would report about `lines` after the `earlier` ones, but numbered on from `count`.
pub spec fn due_after<E>(
  from: Progress,
  earlier: [List<u8>],
  lines: [List<u8>],
  count: Int,
  watched: Watchlist,
  accepts: fn(Str, Str) -> Bool fails E,
) -> [Event] {
  last = lines.last() else return []
  others = lines[..lines.size - 1]
  events = due_for_line(from, earlier + others, last, watched, accepts)
  due_after(from, earlier, others, count, watched, accepts)
    + events.map(event => at_line(event, count + lines.size))
}

// The notice for any bytes after the last line feed of a file, which has this many lines.
pub spec fn torn_notice(part: Part, start: Int, line_count: Int) -> [NamedEvent] {
  size = part.contents.size
  if not (0 <= start < size) or part.contents[size - 1] == '\n' { return [] }
  [NamedEvent { file: part.name, event: :unreadable(line_count + 1) }]
}

// What has to be reported about the files before this one, once they've been left.
pub spec fn due_before<E>(
  parts: [Part],
  at: Int,
  from: Progress,
  watched: Watchlist,
  accepts: fn(Str, Str) -> Bool fails E,
) -> [NamedEvent] {
  if not (0 < at <= parts.size) { return [] }

  left = at - 1
  (lines, count) = (lines_in(parts, left, from), first_count(from, left))
  events = due_after(from, lines_before(parts, left, from), lines, count, watched, accepts)
  due_before(parts, left, from, watched, accepts)
    + in_file(parts[left].name, events)
    + torn_notice(parts[left], first_offset(from, left), count + lines.size)
}

// Whether a scan that has reported `events` has done with the files before this one, and no more.
pub spec fn has_reached<E>(
  parts: [Part],
  at: Int,
  from: Progress,
  now: Progress,
  events: [NamedEvent],
  watched: Watchlist,
  accepts: fn(Str, Str) -> Bool fails E,
) -> Bool {
  opaque
  now.offset == first_offset(from, at)
    and now.line_count == first_count(from, at)
    and has_values(from, lines_before(parts, at, from), watched, now)
    and events == due_before(parts, at, from, watched, accepts)
}

// Whether ending at `after` in the file `last`, and reporting `events`, is a correct scan.
pub spec fn is_scan_across<E>(
  parts: [Part],
  last: Int,
  from: Progress,
  after: Progress,
  events: [NamedEvent],
  watched: Watchlist,
  accepts: fn(Str, Str) -> Bool fails E,
) -> Bool {
  opaque
  part = parts.get(last) else return false
  (start, count) = (first_offset(from, last), first_count(from, last))
  if not (start <= after.offset <= part.contents.size) { return false }

  earlier = lines_before(parts, last, from)
  lines = complete_lines(part.contents[start..after.offset])
  (after.offset == start or part.contents[after.offset - 1] == '\n')
    and after.line_count == count + lines.size
    and has_values(from, earlier + lines, watched, after)
    and events
      == due_before(parts, last, from, watched, accepts)
        + in_file(part.name, due_after(from, earlier, lines, count, watched, accepts))
}

// Whether there's no complete line after this offset of the file `last`, nor in any newer file.
pub spec fn is_caught_up(parts: [Part], last: Int, offset: Int) -> Bool {
  0 <= last < parts.size
    and 0 <= offset <= parts[last].contents.size
    and not parts[last].contents[offset..].has('\n')
    and every newer in last + 1..parts.size { not parts[newer].contents.has('\n') }
}

// The alerts among these events, without their line numbers.
pub spec fn alerts_in(events: [Event]) -> [Event] {
  events.filter(event => event is not :unreadable(_)).map(event => at_line(event, 0))
}

pub spec fn unnamed(events: [NamedEvent]) -> [Event] { events.map(named => named.event) }
