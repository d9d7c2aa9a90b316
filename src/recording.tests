fn read_in_chunks(text: Str, chunk_size: Int = 4096) -> Recording {
  var at = 0
  read(() => {
    if at == text.size { return none }
    chunk = text.bytes[at..].first_items(chunk_size)
    at += chunk.size
    copy chunk
  })
}

test "a recording reads the same however its file is cut into chunks" {
  recording = read_in_chunks("\u{feff}2027-01-06 08:00 2 Hz\r\n-3\r\n1250\r\n40", each(1..40))
  expect recording.readings == [-3, 1250, 40]
  expect "{recording.start}" == "2027-01-06T08:00:00.000Z"
  expect recording.end() - recording.start == 1.5s
}

test "a header needs a real date, a time and a rate" {
  text = each("", "12\n13\n", "2027-02-30 08:00 50 Hz", "2027-01-06 08:00 0 Hz", "2027-01-06 08:00")
  expect read_in_chunks(text) fails bad_header()
}

test "a bad reading is found by its line, even in a later batch" {
  text = "2027-01-06 08:00 50 Hz\n{"1234\n".repeat(30_000)}\nERR\n"
  expect read_in_chunks(text) fails Mistake {
    message: "line 30003: expected whole newtons, from -32768 to 32767",
  }
}
