// Skims what follows a first line.
fn skimmed_lines(lines: Str, level: Int) -> Size { skim("0\n0\n{lines}", 4, level).lines }

test "slack is passed over, up to the last row" {
  (lines, level) = each(
    ("-9\n0\n", 10),
    ("-17\n99\n", 100),
    ("-199\n199\n", 200),
    ("999\n-1\n", 1000),
    ("9999\n-9999\n", 10_000),
  )

  text = lines.repeat(500).replace("\n", each("\n", "\r\n"))
  expect skimmed_lines(text, level) >= 1000 - 32
}

test "it stops before a line that's high or unusual, wherever that falls in a row" {
  (line, level) = each(
    ("1", 1),
    ("10", 10),
    ("100", 100),
    ("200", 200),
    ("1000", 200),
    ("1000", 1000),
    ("10000", 10_000),
    ("40000", 50_000),
    ("", 200),
    ("-", 200),
    ("--1", 200),
    ("1-", 200),
    ("1\r2", 200),
    ("\r", 200),
    ("-\r", 200),
    ("1\r-2", 200),
    ("1J2", 200),
    ("1:", 200),
    ("\u{10}\u{11}", 200),
    ("p", 10_000),
  )

  shift = each(0..stride)
  before = "0\n".repeat(shift / 2 + 40) + if shift % 2 == 0 { "0\n" } else { "-0\n" }
  expect skimmed_lines("{before}{line}\n{"0\n".repeat(40)}", level) <= shift / 2 + 41
}

test "no other byte passes for a digit, a minus or a newline" {
  byte = u8(each(0..256))
  var text = "-1\n".repeat(60).into_bytes()
  at = each(66, 67, 68, 125, 126)
  is_valid = byte == text[at] or (byte.is_digit() and text[at] != '\n')
  text[at] = byte
  if not is_valid { expect skim(text, 6, each(200, 10_000)).end <= at }
}
