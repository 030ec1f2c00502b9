// The monitor's rules, applied to bytes that someone else has read.

import json { Json }
import ./findings { Alert, Finding }
import ./records { Watchlist }

// How much of a log has been examined, and the values that each watched key held in that part.
// The fields have no defaults, so that a saved one that lacks any of them is refused.
pub type Progress {
  pub readonly offset: Size,
  pub readonly line_count: Size,
  history: Map<Text, Set<Text>>,
}

pub Progress is Json

pub fn Progress.new() -> Progress { Progress { offset: 0, line_count: 0, history: Map() } }

// Examines the complete lines in `bytes`, which are the log's from `offset` on, and moves past
// them. If the registry fails, this is left partway, and has to be thrown away.
pub fn Progress.examine<E>(
  edit self,
  bytes: [u8],
  watched: Watchlist,
  accepts: readonly fn(key: Str, value: Str) -> Bool fails E,
) -> List<Finding> fails E {
  claim if succeeds { is_end_of_complete_lines(bytes, @offset - old @offset) }

  claim if succeeds { @line_count == old @line_count + complete_lines(bytes).size }

  var found = List<Finding>()
  end = bytes.find_last('\n') else return found
  spec lines = complete_lines(bytes)
  proof lines_before_last_feed(bytes, end)
  for line in bytes[..end].split('\n') {
    invariant @line_count + _rest.remaining().size == old @line_count + lines.size

    @line_count += 1
    line_number = @line_count
    match records.read_line(line, watched) {
      :ignored => {}
      :unreadable => found.push(:unreadable(line_number))
      :change(key, value) => {
        if not accepts(key, value) {
          found.push(:alert(Alert { line_number, key, value, reason: :rejected }))
        }

        is_new = @history.get_or_insert(key, Set()).add(value)
        if not is_new {
          found.push(:alert(Alert { line_number, key, value, reason: :repeated }))
        }
      }
    }
  }

  @offset += end + 1
  found
}

pub spec fn is_end_of_complete_lines(bytes: [u8], at: Int) -> Bool {
  0 <= at <= bytes.size and (at == 0 or bytes[at - 1] == '\n') and not bytes[at..].has('\n')
}

// The lines that have their line feeds, which are left off.
pub spec fn complete_lines(bytes: [u8]) -> [List<u8>] {
  parts = bytes.parts('\n')
  parts[..parts.size - 1]
}

proof fn lines_before_last_feed(bytes: [u8], end: Int) {
  require 0 <= end < bytes.size, bytes[end] == '\n', not bytes[end + 1..].has('\n')
  claim complete_lines(bytes) == bytes[..end].parts('\n')

  parts_join(bytes[..end], '\n', bytes[end + 1..])
  prove bytes == bytes[..end] + ['\n'] + bytes[end + 1..]
}

// Cutting bytes at the end of a line doesn't change what their lines are.
pub proof fn lines_join(first: [u8], second: [u8]) {
  require first.size == 0 or first[first.size - 1] == '\n'
  claim complete_lines(first + second) == complete_lines(first) + complete_lines(second)

  if first.size > 0 {
    end = first.size - 1
    lines_before_last_feed(first, end)
    parts_join(first[..end], '\n', second)
    prove first + second == first[..end] + ['\n'] + second
  }
}
