// Facts that the proofs about stamps and other prefixes need.

import ./records { after_gap, is_watchable, name_in, without_lead }
import ./stamps { has_stamp, is_stamp, stamp_end }

// Whether the key is all of the text, or ends it after a space or a tab.
pub spec fn ends_in_word(text: [u8], key: [u8]) -> Bool {
  at = text.size - key.size
  at >= 0 and text[at..] == key and (at == 0 or text[at - 1] is ' ' | '\t')
}

proof fn lead_leaves_word(text: [u8], key: [u8]) {
  require is_watchable(key), ends_in_word(text, key)
  claim ends_in_word(without_lead(text), key)

  prove ends_in_word(text.strip_prefix("\u{feff}") else text, key)
}

// Dropping the padding and a stamp takes nothing from the last word.
pub proof fn name_keeps_word(before: [u8], key: [u8]) {
  require is_watchable(key), not key.has(' '), not key.has('\t'), ends_in_word(before, key)
  claim ends_in_word(name_in(before), key)

  lead_leaves_word(before, key)
  text = without_lead(before)
  if stamp_end(text, text.size) is some(end) {
    prove end < text.size - key.size
    prove ends_in_word(text[end..], key)
    lead_leaves_word(after_gap(text[end..]), key)
    prove name_in(before) == without_lead(after_gap(text[end..]))
  } else {
    prove name_in(before) == text
  }
}
