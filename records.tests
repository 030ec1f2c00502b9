const watched = Watchlist(["mode", "größe"]) catch _ { panic("these are valid keys") }

fn read(line: [u8]) -> Line { read_line(line, watched) }

test "a record is cut at its first equals sign" {
  expect read("mode=safe") == :change("mode", "safe")
  expect read("mode=a=b") == :change("mode", "a=b")
  expect read("mode=") == :change("mode", "")
  expect read("größe=groß") == :change("größe", "groß")
}

test "padding isn't part of a key or a value" {
  line = each(" mode = a b ", "mode=a b\r", "\tmode\t=\ta b", "\u{feff}mode=a b")
  expect read(line) == :change("mode", "a b")
}

test "blank lines and other keys are ignored" {
  expect read(each("", " ", "\r", "other=1", "Mode=1", "mode2=1", "mod=1", "x=mode=1")) == :ignored
  expect read(concat(["other=", [0xff]])) == :ignored
  expect read(concat([[0xff], "=1"])) == :ignored
}

test "a line with no key, or a watched value that isn't text, is unreadable" {
  expect read(each("mode", "mode: safe", "=safe", " =")) == :unreadable
  expect read(concat(["mode=", [0xff]])) == :unreadable
}

test "a zero byte makes a line unreadable, wherever it is" {
  expect read(each("\u{0}mode=1", "\u{0}other=1", "oth\u{0}mode=1", "\u{0}")) == :unreadable
  expect read(each("other=\u{0}", "mode=\u{0}", "mode=a\u{0}b", "mode=a \u{0}\r")) == :unreadable
}

test "a line is unreadable if only the last word of its key is watched" {
  prefix = each("1000 ", "export\t", "# ", "Jan 7\thost:  ", "\u{feff} 1000 ", "mode ")
  expect read(prefix + each("mode=1", "mode = 1\r", "größe=")) == :unreadable
  expect read(concat([[0xff], " mode=1"])) == :unreadable
}

test "a watched key elsewhere in an unwatched one, or in its value, is ignored" {
  expect read(each("mode x=1", "x mode x=1", "x oldmode=1", "[10:00]mode=1", "x\rmode=1"))
    == :ignored
  expect read("at=10:00 mode=1") == :ignored
}

test "a watched key with a space is found whole, and after a stamp but no other prefix" {
  spaced = Watchlist(["max workers"])
  expect read_line(each("", "10:00 ") + "max workers=3", spaced) == :change("max workers", "3")
  expect read_line(each("workers=3", "export max workers=3"), spaced) == :ignored
}

test "a stamp is no part of the key or the value" {
  padding = each("", " \t", "\r", "\u{feff}", "\u{feff} ")
  stamp = each("10:00", "[2027-01-07 10:02:00.5]")
  line = padding + stamp + each(" ", "\t", " \t ") + each("", "\u{feff}") + "mode = 10:03 b\r"
  expect read(line) == :change("mode", "10:03 b")
}

test "a stamp with no record after it is unreadable" {
  expect read(each("10:00", "[10:00]") + each("", " ", " \r", " \u{feff}", " mode", " \u{feff}=1"))
    == :unreadable
}

test "a stamp with only space before the equals sign is the key, watched or not" {
  key: Text = each("10:00", "[10:00]", "2027-01-07 10:00")
  line = each("", "\u{feff} ", "10:01 ") + key + each(" ", "\t", " \r ") + "="
  expect read(line + each("", "1", " 1")) == :ignored
  expect read_line(line, Watchlist([key])) == :change(key, "")
}

test "a second stamp, or a word after the first, is part of the key" {
  prefix = each("10:00 10:01 ", "[10:00] [10:01] ", "10:00 export ")
  expect read(prefix + "mode=1") == :unreadable
  expect read(prefix + "other=1") == :ignored
}

test "a key may look like a stamp, if no space or tab follows that" {
  key: Text = each("10:00", "[10:00]", "2027-01-07 10:00", "10.0.0.1:80", "[10:00]a", "7 a")
  expect read_line(each("", "10:01 ") + "{key}=1", Watchlist([key])) == :change(key, "1")
}

test "a watched key may start with a stamp, and have another in front" {
  key: Text = each("10:00 a", "[10:00]\ta", "2027-01-07 10:00 a", "10:00 10:01", "10:00 mode")
  line = each("", "\u{feff} ", "10:01 ") + key + each("=1", " = 1")
  expect read_line(line, Watchlist(["mode", key])) == :change(key, "1")
}

test "a key that no record could have can't be watched" {
  key: Text = each("", " ", "a=b", "a\nb", " a", "a\r", "\u{feff}a", "\u{0}")
  expect Watchlist(["mode", key]) fails InvalidKey { .. }
}

test "a key with a zero byte can't be watched" {
  expect Watchlist(["a\u{0}b"]) fails InvalidKey { key: "a\u{0}b" }
}

test "a key that's refused is named" {
  expect Watchlist(["a=b"]) fails InvalidKey { key: "a=b" }
  expect "{InvalidKey { key: "a=b" }}" == `no record can have the key "a=b"`
}

test "any key that can be watched is found in its record" (key: Text) {
  only_key = Watchlist([key]) catch _ { return }
  expect read_line("{key}=1", only_key) == :change(key, "1")
}
