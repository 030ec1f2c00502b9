// What the package promises its users, beyond the claims on its own functions. Each one's terms are
// in rules.stet, rotation_rules.stet, records.stet or stamps.stet, and the facts that only its
// proof needs are in the files of lemmas. The package's users can't import this file.

import crc
import io
import json
import ./keywatch { BatchSize, Checkpoint, Report, RotatedReport, Watchlist }
import ./progress { Progress }
import ./records {
  has_indented_mark, is_gap, is_stamped, is_watchable, is_watched, key_meant_by, meaning,
  without_lead, without_padding,
}
import ./rotation_rules {
  NamedEvent, Part, alerts_in, due_after, due_before, first_count, first_offset, is_scan_across,
  lines_before, unnamed,
}
import ./rules {
  Event, complete_lines, current_after, due, due_for_line, is_borne_out, is_scan, tail_of,
}
import ./stamps { is_stamp }
import ./lemmas
import ./rotation_lemmas
import ./stamp_lemmas

pub data NoAnswer {}

// Claims are proved for the registries that this package passes. This one stands for them all,
// since its table may say anything of any value, or make it fail.
pub fn scan_with_any_registry(
  log: io.File,
  from: Checkpoint,
  watched: Watchlist,
  answers: Map<(Text, Text), Bool>,
  batch_size: BatchSize?,
) -> Report {
  // This isn't on `scan` itself, where it would forbid a user's registry to panic.
  claim never panics

  keywatch.scan(
    log,
    from,
    watched,
    (key, value) => answers.get((key, value)) else fail NoAnswer {},
    batch_size,
  )
}

pub fn scan_rotated_with_any_registry(
  files: [io.File],
  from: Checkpoint,
  watched: Watchlist,
  answers: Map<(Text, Text), Bool>,
  batch_size: BatchSize?,
) -> RotatedReport {
  claim never panics

  keywatch.scan_rotated(
    files,
    from,
    watched,
    (key, value) => answers.get((key, value)) else fail NoAnswer {},
    batch_size,
  )
}

// A scan and the one that resumes it are together one correct scan.
pub proof fn scans_join<E>(
  contents: [u8],
  start: Progress,
  middle: Progress,
  end: Progress,
  first_events: [Event],
  second_events: [Event],
  watched: Watchlist,
  accepts: fn(Str, Str) -> Bool fails E,
) {
  require is_scan(contents, start, middle, first_events, watched, accepts)
  require is_scan(contents, middle, end, second_events, watched, accepts)
  claim is_scan(contents, start, end, first_events + second_events, watched, accepts)

  // `scan` needs the same fact about its reads, and can't import this file.
  lemmas.stretches_join(contents, start, middle, end, first_events, second_events, watched, accepts)
}

// A scan stays correct when the log grows, so `scans_join` covers any run of resumed scans.
pub proof fn appending_spoils_no_scan(
  contents: [u8],
  added: [u8],
  before: Progress,
  after: Progress,
  events: [Event],
  watched: Watchlist,
  accepts: fn(Str, Str) -> Bool,
) {
  require is_scan(contents, before, after, events, watched, accepts)
  claim is_scan(contents + added, before, after, events, watched, accepts)
}

// A log that has only been added to is never refused, however large it gets.
pub proof fn appending_is_no_rewrite(checkpoint: Checkpoint, contents: [u8], added: [u8]) {
  require checkpoint.fits(contents)
  claim checkpoint.fits(contents + added)
}

pub proof fn cutting_is_noticed(checkpoint: Checkpoint, contents: [u8]) {
  require contents.size < checkpoint.offset()
  claim not checkpoint.fits(contents)
}

// Each of the last 4096 bytes counts. A wider edit could happen to keep the checksum.
pub proof fn changed_byte_is_noticed(checkpoint: Checkpoint, contents: [u8], at: Int, byte: u8) {
  require checkpoint.fits(contents), 0 <= at, 1 <= checkpoint.offset() - at <= 4096
  require byte != contents[at]
  claim not checkpoint.fits(contents.with_item_at(at, byte))

  tail = tail_of(contents, checkpoint.offset())
  in_tail = at - (checkpoint.offset() - tail.size)

  // Changing one byte always changes a CRC.
  crc.crc32_shows_change(0, tail, in_tail, byte)
}

// A saved checkpoint can always be loaded, and is then the same, whatever keys and values it has.
pub proof fn saving_loses_nothing(checkpoint: Checkpoint) {
  claim json.decode_saved<Checkpoint>(json.encode(checkpoint)) == checkpoint
}

// A key on a watchlist is recognized in its record, so watching it never silently watches nothing.
pub proof fn watched_key_is_found(key: Text, value: Text, watched: Watchlist) {
  require is_watchable(key), watched.includes(key), not value.has(0)
  claim meaning(key.bytes + ['='] + value.bytes, watched) == :change(key, value.trim())
}

// Padding a key changes nothing, whatever it looks like and whether or not it's watched.
pub proof fn padding_changes_no_record(
  lead: [u8],
  key: [u8],
  space: [u8],
  value: [u8],
  watched: Watchlist,
) {
  require without_lead(lead).size == 0, is_watchable(key), every byte in space { byte.is_space() }
  claim meaning(lead + key + space + ['='] + value, watched)
    == meaning(key + ['='] + value, watched)

  padded = lead + key + space
  stamp_lemmas.lead_is_plain(lead)
  prove (padded + ['='] + value).cut('=') == (padded, some(value))
  stamp_lemmas.padding_is_dropped(lead, key, space)
  prove key_meant_by(padded, watched) == key_meant_by(key, watched)
}

// A timestamp or a word in front of a watched key never makes its record vanish without a word.
// The prefix needn't be text.
pub proof fn prefix_hides_no_record(
  prefix: [u8],
  gap: u8,
  key: Text,
  value: [u8],
  watched: Watchlist,
) {
  require not prefix.has('='), gap is ' ' | '\t'
  require is_watchable(key), watched.includes(key), not key.has(' '), not key.has('\t')
  claim meaning(prefix + [gap] + key.bytes + ['='] + value, watched) is not :ignored

  before = prefix + [gap] + key.bytes
  prove (before + ['='] + value).cut('=') == (before, some(value))

  // The watched key is either all of the line's key, or its last word.
  stamp_lemmas.key_keeps_word(before, key.bytes, watched)
  line_key = key_meant_by(before, watched)
  at = line_key.size - key.size - 1
  prove at >= -1 and line_key[at + 1..] == key.bytes
  prove at == -1 or line_key[at] is ' ' | '\t'
}

// Putting a stamp in front of an unstamped record doesn't change what it means, unless the stamp
// and the key together are a watched key. `lead` is any byte-order mark and space before the stamp,
// and `before` is what the record has before its `=`, which is its key with any padding.
pub proof fn stamp_changes_no_record(
  lead: [u8],
  stamp: [u8],
  gap: [u8],
  before: [u8],
  value: [u8],
  watched: Watchlist,
) {
  spec record = before + ['='] + value

  require without_lead(lead).size == 0, is_stamp(stamp), is_gap(gap)
  require not before.has('='), without_lead(before).size > 0, not is_stamped(before, watched)
  require not is_watched(without_padding(stamp + gap + before), watched)

  // Space before a byte-order mark couldn't be told from the space after the stamp.
  require not has_indented_mark(before)

  claim meaning(lead + stamp + gap + record, watched) == meaning(record, watched)

  stamp_lemmas.lead_is_plain(lead)
  stamp_lemmas.stamp_is_plain(stamp)
  front = lead + stamp + gap
  prove (front + record).cut('=') == (front + before, some(value))
  stamp_lemmas.stamp_changes_no_key(lead, stamp, gap, before, watched)
}

// Findings depend only on what the lines mean, so a stamp changes none, then or on a later line.
pub proof fn same_meanings_give_same_findings(
  start: Progress,
  lines: [List<u8>],
  others: [List<u8>],
  watched: Watchlist,
  accepts: fn(Str, Str) -> Bool,
) {
  require lines.size == others.size
  require every at in 0..lines.size { meaning(lines[at], watched) == meaning(others[at], watched) }
  decreases lines.size
  claim due(start, lines, watched, accepts) == due(start, others, watched, accepts)
  claim every key: Text {
    current_after(start, lines, watched, key) == current_after(start, others, watched, key)
  }

  if lines.size > 0 {
    last = lines.size - 1
    same_meanings_give_same_findings(start, lines[..last], others[..last], watched, accepts)

    prove due_for_line(start, lines[..last], lines[last], watched, accepts)
      == due_for_line(start, others[..last], others[last], watched, accepts)
  }
}

// Wherever a crash left a zero byte, its line is reported, and isn't taken for a record.
pub proof fn zeros_hide_no_line(
  start: Progress,
  lines: [List<u8>],
  at: Int,
  watched: Watchlist,
  accepts: fn(Str, Str) -> Bool,
) {
  spec notice = Event.unreadable(start.line_count + at + 1)

  require 0 <= at < lines.size, lines[at].has(0)

  claim meaning(lines[at], watched) is :unreadable
  claim due(start, lines, watched, accepts).has(notice)
}

// Nobody is paged about a key that they don't watch, a record that isn't there, a value that their
// registry accepts as if it were rejected, or a first use or a restatement as if it were a repeat.
pub proof fn no_false_alarm(
  start: Progress,
  lines: [List<u8>],
  count: Int,
  watched: Watchlist,
  accepts: fn(Str, Str) -> Bool,
) {
  require start.is_new(), 0 <= count <= lines.size
  decreases count
  claim every event in due(start, lines[..count], watched, accepts) {
    is_borne_out(event, lines, watched, accepts)
  }

  if count > 0 {
    no_false_alarm(start, lines, count - 1, watched, accepts)
    lemmas.line_is_borne_out(start, lines, count - 1, watched, accepts)
  }
}

// Whatever someone could find by reading the log, they're told.
pub proof fn no_missed_alarm(
  start: Progress,
  lines: [List<u8>],
  event: Event,
  watched: Watchlist,
  accepts: fn(Str, Str) -> Bool,
) {
  require start.is_new(), is_borne_out(event, lines, watched, accepts)
  claim due(start, lines, watched, accepts).has(event)

  at = match event {
    :rejected(number, _, _) | :repeated(number, _, _) | :unreadable(number) => number - 1
  }

  if event is :repeated(_, key, value) {
    lemmas.current_is_borne_out(start, lines, at, key, value, watched)
  }

  lemmas.stays_due(start, lines, at, event, watched, accepts)
}

// Rotation loses no history: the alerts are those that one log of the same complete lines gives.
pub proof fn rotation_changes_no_alert(
  parts: [Part],
  last: Int,
  start: Progress,
  end: Progress,
  events: [NamedEvent],
  watched: Watchlist,
  accepts: fn(Str, Str) -> Bool,
) {
  spec lines = complete_lines(parts[last].contents[first_offset(start, last)..end.offset])
  spec earlier = lines_before(parts, last, start)

  require is_scan_across(parts, last, start, end, events, watched, accepts)

  claim alerts_in(unnamed(events)) == alerts_in(due(start, earlier + lines, watched, accepts))

  count = first_count(start, last)
  rotation_lemmas.left_files_alert_as_one(parts, last, start, watched, accepts)
  rotation_lemmas.numbering_changes_no_alert(start, earlier, lines, count, watched, accepts)
  rotation_lemmas.alerts_add_up(
    due_before(parts, last, start, watched, accepts),
    parts[last].name,
    due_after(start, earlier, lines, count, watched, accepts),
  )
}
