import ./numbering { Serial }

// Every text that one slip makes of `text`, worked out on the text itself.
fn slips_of(text: Str) -> Set<Text> {
  var found = Set<Text>()
  for at in 0..text.size {
    for digit in 0..10 { found.add("{text[..at]}{digit}{text[at + 1..]}") }
    if at > 0 {
      found.add("{text[..at - 1]}{text[at..at + 1]}{text[at - 1..at]}{text[at + 1..]}")
    }
  }

  found.retain(other => other != text)
  found
}

fn digits_of(text: Str) -> Digits { numbering.read_digits(text) else panic("it's eight digits") }

test "every slip fails the check, and leads back to its tag" (serial: Serial) {
  tag = Tag.of_serial(serial)
  for typed in slips_of("{tag}") {
    expect Tag.checked(digits_of(typed)) is none
    expect nearest_tags(digits_of(typed)).has(tag)
  }
}

test "the nearest tags are the slips that pass the check, once each" (typed: Digits) {
  passing =
    slips_of(typed.map(digit => "{digit}").join("")).filter(text => damm.passes(digits_of(text)))
  expect nearest_tags(typed).map(tag => "{tag}").sorted() == passing.keys().sorted()
}
