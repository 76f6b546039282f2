test "a time reads back as it was written" (moment: Time) { expect Time.read("{moment}") == moment }

expect "{Time { minute: last_minute }}" == "9999-12-31T23:59:00Z"
expect Time.read("1970-01-01T02:30:00+01:00") == Time { minute: 90 }

test "a time isn't rounded, and its zone isn't guessed" {
  text = each("2027-01-06T08:30:01Z", "2027-01-06T08:30:00", "1969-12-31T23:59:00Z", "")
  expect Time.read(text) is none
}
