test "times are read with or without hours" {
  expect parse("0:01") == 1 and parse("1:30") == 90 and parse("90:00") == 5400
  expect parse("1:05:00") == 3900 and parse("24:00:00") == 86_400
}

test "anything else is refused" {
  text = each(
    "",
    "90",
    "0:00",
    "1:5",
    "1:60",
    "-1:00",
    "+1:00",
    ":30",
    "24:00:01",
    "1:00:00:00",
    "99999999999999999999:00",
  )
  expect parse(text) is none
}

test "a time before the show's start has a sign" { expect format(-65) == "-1:05" }

test "a time reads back as it was written" (seconds: Seconds) {
  if seconds > 0 { expect parse(format(seconds)) == seconds }
}
