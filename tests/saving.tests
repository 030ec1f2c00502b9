// What a checkpoint keeps when it's saved as JSON, and what happens if that's damaged.

import json
import keywatch { Checkpoint, Finding }
import system { FakeDisk }
import ./helpers { FakeRegistry, Registry, reloaded, repeated, scan_of, shown }

with Fs, Disk, FileInfo, FileControl = FakeDisk.new(), Registry = FakeRegistry.accepting_all

test "a saved checkpoint has the offset and the watched keys' values, and nothing of other keys" {
  saved = json.encode(scan_of("a=1\npassword=hunter2\na=2\n").checkpoint)
  expect saved.starts_with(
    `{"progress":{"offset":25,"line_count":3,"history":{"a":["1","2"]},"current":{"a":"2"}},`
  )

  expect shown(
    scan_of("a=1\npassword=hunter2\na=2\na=1\n", json.decode_saved<Checkpoint>(saved)).findings
  ) == [`line 4: a = "1" was repeated`]
}

test "a damaged checkpoint isn't taken for a new one" {
  saved = each(
    "",
    `{}`,
    `{"progress":{"offset":4,"line_count":1},"tail_checksum":0}`,
    `{"progress":{"offset":-1,"line_count":0,"history":{}},"tail_checksum":0}`,
    `{"progress":{"offset":0,"line_count":72057594037927936,"history":{}},"tail_checksum":0}`,
  )

  expect json.decode_saved<Checkpoint>(saved) fails json.Error { .. }
}

// Gives the key each of these different values, saves the checkpoint, and gives it them again.
// Each has to be new the first time, and a repeat the second, unless the key never left it.
fn expect_remembered(key: Text, values: [Text]) {
  log = values.map(value => "{key}={value}\n").join("")
  first = scan_of(log, Checkpoint(), [key])
  expect first.findings.is_empty()

  loaded = reloaded(first.checkpoint)
  expect loaded == first.checkpoint

  if values.last() is some(current) {
    expect scan_of("{log}{key}={current}\n", loaded, [key]).findings.is_empty()
  }

  var repeats = List<Finding>()
  for index, value in values {
    if values.size > 1 { repeats.push(repeated(values.size + index + 1, key, value)) }
  }

  expect scan_of(log + log, loaded, [key]).findings == repeats
}

// Several of these would become another of them if they were escaped or normalized wrongly.
const awkward: List<Text> = [
  `"`,
  `""`,
  `\"`,
  `\`,
  `\\`,
  `"],"x":["`,
  `{"a":1}`,
  "/",
  `\/`,
  "null",
  "__proto__",
  "1",
  "1.0",
  "A",
  `\u0041`,
  "a\tb",
  `a\tb`,
  "a\rb",
  "a\u{1}b",
  "a",
  "\u{1}",
  "\u{1b}[31m",
  "\u{7f}",
  "\u{85}",
  "\u{a0}",
  "\u{2028}",
  "a\u{feff}",
  "\u{fffd}",
  "\u{ffff}",
  "\u{10ffff}",
  "\u{e9}",
  "e\u{301}",
  "größe",
  "значение",
  "設定",
  "إعداد",
  "🔑",
  `\ud83d\udd11`,
  `\ud83d`,
]

test "quotes, control characters and other scripts survive being saved, in a key or a value" {
  expect_remembered(awkward[each(0..awkward.size)], awkward + ["", "=", "\u{feff}"])
}

test "each ASCII character that a record can hold survives being saved" {
  values = List.filled_by(128, code => "<{Char(u8(code))}>")
  expect_remembered("key", values.filter(value => value is not "<\n>" | "<\u{0}>"))
}

test "any key and values survive being saved" (key: Text, texts: List<Text>) {
  // A key has no equals sign, and neither a key nor a value ends in padding.
  possible_key = "<{fit_for_record(key).replace("=", "")}>"
  values = texts.map(text => copy fit_for_record(text).trim())
  expect_remembered(possible_key, Set.of(values).keys())
}

fn fit_for_record(text: Str) -> Text { text.replace("\n", "").replace("\u{0}", "") }
