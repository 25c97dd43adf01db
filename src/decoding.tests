test "each encoding is read" {
  expect to_text("café") == "café"
  expect to_text("\u{feff}café") == "café"
  expect to_text([0xff, 0xfe, 'a', 0, 0x3d, 0xd8, 0x00, 0xde]) == "a😀"
  expect to_text([0xfe, 0xff, 0, 'a', 0, 0xe9, 0]) == "aé\u{fffd}"
  expect to_text([0x80, 0x93, 0xe9, 0x94, 0xc3, 0xa9, 0x9f]) == "€“é”éŸ"
}

test "a list that declares ISO-8859-1 has no UTF-8 in it" {
  start = `<?xml version="1.0" encoding="ISO-8859-1"?>`
  expect to_text(concat([start, [0xab, 0xa0], "Sant", [0xe9, 0xa0, 0xbb]]))
    == "{start}«\u{a0}Santé\u{a0}»"
}
