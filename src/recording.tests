test "a header needs a real date, a time and a rate" {
  line = each("", "12", "2027-02-30 08:00 50 Hz", "2027-01-06 08:00 0 Hz", "2027-01-06 08:00")
  expect Header.parse(line) fails bad_header()
}
