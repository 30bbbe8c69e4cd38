test "a name gives the night and then the stall" {
  expect StallName.from_text("12-3") == StallName { night: 12, stall: 3 }
  expect StallName { night: 12, stall: 3 }.text() == "12-3"
}

test "text that names no stall is refused" {
  for text in [
    "1-6", "1-0", "0-1", "x", "", "1", "1-", "-1", "-1-3", "1--3", "1-3-1", "1.0-3", "1 -3",
    "9223372036854775808-1",
  ] {
    expect StallName.from_text(text) is none
  }
}
