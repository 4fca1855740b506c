test "a tag is its serial number and a check digit" (serial: Serial) {
  tag = Tag.of_serial(serial)
  expect "{tag}".size == 8 and "{tag}".starts_with("{serial}")
  expect Tag.read("{tag}") == some(tag)
}

test "the first tags" {
  tags = next_tags(first_serial, 3) else panic("there are plenty")
  expect tags.map(tag => "{tag}") == ["10000004", "10000012", "10000020"]
}

test "the numbers run out, and don't start again" {
  expect next_tags(last_serial, 1) == some([Tag.of_serial(last_serial)])
  expect next_tags(last_serial, 2) is none
  expect next_tags(last_serial + 1, 1) is none
  expect next_tags(Int.max_value(), 1) is none
}

test "only eight ASCII digits are read" {
  expect read_digits("01234589") == some([0, 1, 2, 3, 4, 5, 8, 9])
  expect read_digits(each("", "1000000", "100000090", "+1000000", "1000000O", "100000٩")) is none
}
