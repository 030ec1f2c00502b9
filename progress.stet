// The monitor's rules, applied to bytes that someone else has read.

import json { Json }
import ./findings { Alert, Finding }
import ./records { Watchlist }
import ./rules {
  complete_lines, due, due_for_line, events_of, has_absorbed, is_end_of_complete_lines,
  keeps_unwatched, record_count,
}
import ./lemmas

// How much of a log has been examined, and the values that each watched key held in that part.
// A saved one that lacks a field is refused, apart from `current`, which earlier versions lacked.
pub type Progress {
  pub readonly offset: Size,
  pub readonly line_count: Size,
  history: Map<Text, Set<Text>>,
  current: Map<Text, Text> = Map(),  // the value in each key's last record, where that's known
}

pub Progress is Json

pub fn Progress.new() -> Progress { Progress { offset: 0, line_count: 0, history: Map() } }

pub spec fn Progress.remembers(self, key: Text, value: Text) -> Bool {
  @history.get(key) is some(values) and values.has(value)
}

pub spec fn Progress.current_value(self, key: Text) -> Text? { @current.get(key) }

pub spec fn Progress.is_new(self) -> Bool {
  @offset == 0
    and @line_count == 0
    and every key: Text, value: Text { not @remembers(key, value) and @current_value(key) is none }
}

// Examines the complete lines in `bytes`, which are the log's from `offset` on, and moves past
// them. If the registry fails, this is left partway, and has to be thrown away.
pub fn Progress.examine<E>(
  edit self,
  bytes: [u8],
  watched: Watchlist,
  accepts: readonly fn(key: Str, value: Str) -> Bool fails E,
) -> List<Finding> fails E {
  spec lines = complete_lines(bytes)

  require @line_count <= @offset, @offset + bytes.size <= Size.largest()
  claim if succeeds { @line_count <= @offset }
  claim if succeeds { is_end_of_complete_lines(bytes, @offset - old @offset) }
  claim if succeeds { has_absorbed(old self, lines, watched, self) }
  claim if succeeds { keeps_unwatched(old self, watched, self) }
  claim if succeeds { events_of(result) == due(old self, lines, watched, accepts) }
  claim if succeeds { ask.calls.size == record_count(lines, watched) }
  claim if succeeds { result.size <= 2 * lines.size }
  claim fails == (ask failed _)

  var found = List<Finding>()
  end = bytes.find_last('\n') else return found
  proof lemmas.lines_before_last_feed(bytes, end)
  for line in bytes[..end].split('\n') {
    spec done = @line_count - old @line_count

    invariant 0 <= done <= lines.size and _rest.remaining() == lines[done..]
    invariant has_absorbed(old self, lines[..done], watched, self)
    invariant keeps_unwatched(old self, watched, self)
    invariant events_of(found) == due(old self, lines[..done], watched, accepts)
    invariant ask.calls.size == record_count(lines[..done], watched) and ask never failed _
    invariant found.size <= 2 * done

    @line_count += 1
    line_number = @line_count
    match records.read_line(line, watched) {
      :ignored => {}
      :unreadable => found.push(:unreadable(line_number))
      :change(key, value) => {
        if not ask(key, value, accepts) {
          found.push(:alert(Alert { line_number, key, value, reason: :rejected }))
        }

        is_new = @history.get_or_insert(key, Set()).add(value)
        is_restated = @current.get(key) == value
        if not is_restated { @current[key] = value }
        if not is_new and not is_restated {
          found.push(:alert(Alert { line_number, key, value, reason: :repeated }))
        }
      }
    }
  }

  @offset += end + 1
  found
}

// Call this after passing any lines, since they may have changed the keys that weren't watched.
// `examine` leaves it to its caller, so that a long watchlist isn't visited after every read.
pub fn Progress.forget_unwatched(edit self, watched: Watchlist) {
  claim identical(self, Progress { ..old self, current: @current })
  claim every key: Text {
    @current_value(key) == if watched.includes(key) { (old self).current_value(key) } else { none }
  }

  @current.retain((key, _) => watched.has(key))
}

// Goes to the start of another file of the same log.
pub fn Progress.rewind(edit self) { (@offset, @line_count) = (0, 0) }

pub fn Progress.forget_current(edit self) { @current = Map() }

// Always ask the registry through this, since a claim can only count a named function's calls.
pub fn ask<E>(
  key: Str,
  value: Str,
  accepts: readonly fn(key: Str, value: Str) -> Bool fails E,
) -> Bool fails E {
  accepts(key, value)
}
