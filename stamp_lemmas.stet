// Facts that the proofs about stamps and other prefixes need.

import ./records {
  Watchlist, after_gap, has_indented_mark, is_gap, is_stamped, is_watchable, is_watched,
  key_meant_by, without_lead, without_padding, without_trail,
}
import ./stamps { has_stamp, is_stamp, stamp_end }

// Whether the word is all of the text, or ends it after a space or a tab.
pub spec fn ends_in_word(text: [u8], word: [u8]) -> Bool {
  at = text.size - word.size
  at >= 0 and text[at..] == word and (at == 0 or text[at - 1] is ' ' | '\t')
}

proof fn lead_leaves_word(text: [u8], word: [u8]) {
  require is_watchable(word), ends_in_word(text, word)
  claim ends_in_word(without_lead(text), word)
}

// Dropping the padding and a stamp takes nothing from the last word.
pub proof fn key_keeps_word(before: [u8], word: [u8], watched: Watchlist) {
  require is_watchable(word), not word.has(' '), not word.has('\t'), ends_in_word(before, word)
  claim ends_in_word(key_meant_by(before, watched), word)

  text = without_padding(before)
  prove ends_in_word(text, word)
  if stamp_end(text, text.size) is some(end) {
    prove end < text.size - word.size
    prove ends_in_word(text[end..], word)
    lead_leaves_word(after_gap(text[end..]), word)
  }
}

pub proof fn stamp_is_plain(stamp: [u8]) {
  require is_stamp(stamp)
  claim stamp.size > 0 and stamp[0] is '0'..='9' | '['
  claim not stamp.has('=') and not stamp.has(0)
}

pub proof fn lead_is_plain(lead: [u8]) {
  require without_lead(lead).size == 0
  claim not lead.has('=') and not lead.has(0)
}

proof fn lead_is_dropped(lead: [u8], text: [u8]) {
  require without_lead(lead).size == 0, text.size > 0, text[0] is '0'..='9' | '['
  claim without_lead(lead + text) == text
}

// A text can't be read as starting with two different stamps.
proof fn stamp_is_unique(text: [u8], size: Int, other: Int) {
  require has_stamp(text, size), has_stamp(text, other)
  claim size == other
}

proof fn gap_is_dropped(gap: [u8], text: [u8]) {
  require is_gap(gap), not has_indented_mark(text)
  claim without_lead(after_gap(gap + text)) == without_lead(text)

  prove after_gap(gap + text) == after_gap(text)
}

pub proof fn padding_is_dropped(lead: [u8], key: [u8], space: [u8]) {
  require without_lead(lead).size == 0, is_watchable(key), every byte in space { byte.is_space() }
  claim without_padding(lead + key + space) == key

  prove without_lead(lead + key + space) == key + space
}

// Space at the end can be dropped first, or last.
proof fn trail_goes_first(text: [u8]) {
  claim without_padding(without_trail(text)) == without_padding(text)
  claim has_indented_mark(without_trail(text)) == has_indented_mark(text)
}

pub proof fn stamp_changes_no_key(
  lead: [u8],
  stamp: [u8],
  gap: [u8],
  before: [u8],
  watched: Watchlist,
) {
  require without_lead(lead).size == 0, is_stamp(stamp), is_gap(gap)
  require without_lead(before).size > 0,
    not is_stamped(before, watched),
    not has_indented_mark(before)
  require not is_watched(without_padding(stamp + gap + before), watched)
  claim key_meant_by(lead + stamp + gap + before, watched) == key_meant_by(before, watched)

  text = stamp + gap + before
  lead_is_dropped(lead, text)
  whole = without_padding(text)
  rest = without_trail(before)
  prove rest.size > 0
  prove whole == stamp + gap + rest
  prove has_stamp(whole, stamp.size)
  prove whole[stamp.size..] == gap + rest
  if stamp_end(whole, whole.size) is some(end) { stamp_is_unique(whole, stamp.size, end) }
  trail_goes_first(before)
  gap_is_dropped(gap, rest)
  prove key_meant_by(before, watched) == without_padding(before)
}
