test "a stamp is a time, or a date and a time, and may be in square brackets" {
  bare = each("", "2027-01-07 ", "2027/01/07 ", "7 ", "1-/.,+TZ ")
    + each("10:00", "10:00:00,123", "10:02:00.5", "2027-01-07T11:09:00+01:00", "99:99Z", "1:")
  stamp = each(bare, "[{bare}]")
  expect stamp_size(stamp + each(" ", "\t", "  a=1", " 10:01 a=1")) == stamp.size
}

test "a stamp is followed by a space or a tab" {
  stamp = each("10:00", "[10:00]", "2027-01-07 10:00")
  expect stamp_size(stamp + each("", "a ", "=1 ", "\r ", "] ")) is none
}

test "a time has a colon, and a date isn't a stamp by itself" {
  prefix = each("", "1767780000", "2027-01-07", "[2027-01-07]", "2027-01-07 1000", "1 2 10:00")
  expect stamp_size("{prefix} a=1") is none
}

test "a date and a time start with a digit, and have no other characters" {
  prefix = each(":00", "T10:00", "-1 10:00", "1 +10:00", "10:00z", "10:00am", "1_2 10:00", "１0:00")
  expect stamp_size(each("{prefix} a=1", "[{prefix}] a=1")) is none
}

test "just one space comes between a date and its time" {
  expect stamp_size("2027-01-07" + each("  ", "\t", " \t") + "10:00 a=1") is none
}

test "square brackets go round the whole stamp, and nothing else" {
  prefix = each(
    "[",
    "[]",
    "[10:00",
    "[[10:00]]",
    "[ 10:00]",
    "[10:00 ]",
    "[10:00 10:01]",
    "[7] 10:00",
    "7 [10:00]",
    "(10:00)",
  )

  expect stamp_size("{prefix} a=1") is none
}
