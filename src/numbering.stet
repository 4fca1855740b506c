// What a tag is, and which tags come next. A tag is a serial number of seven digits, followed by
// its check digit.
import ./damm { Digit }

pub const tag_size = 8

// No tag starts with a zero, which a spreadsheet or a label printer might drop.
pub const first_serial = 1_000_000
pub const last_serial = 9_999_999

pub type Serial = Int where first_serial <= it <= last_serial
pub type Digits = [Digit; tag_size]

// A number that passes the check, whether or not it has been issued.
pub type Tag { pub readonly digits: Digits }
  claim damm.is_valid(@digits)

pub spec fn Tag.serial(self) -> Int {
  @digits[0] * 1_000_000
    + @digits[1] * 100_000
    + @digits[2] * 10_000
    + @digits[3] * 1_000
    + @digits[4] * 100
    + @digits[5] * 10
    + @digits[6]
}

pub fn Tag.checked(digits: Digits) -> Tag? {
  claim (result is not none) == damm.is_valid(digits)
  claim if result is some(tag) { tag.digits == digits }

  if damm.passes(digits) { Tag { digits } } else { none }
}

pub fn Tag.of_serial(serial: Serial) -> Tag {
  claim result.serial() == serial

  var digits: Digits = [
    serial / 1_000_000,
    serial / 100_000 % 10,
    serial / 10_000 % 10,
    serial / 1_000 % 10,
    serial / 100 % 10,
    serial / 10 % 10,
    serial % 10,
    0,
  ]

  digits[tag_size - 1] = damm.check_digit(digits[..tag_size - 1])
  Tag { digits }
}

// Returns `count` tags from the serial number `next` on, or none if there aren't that many left.
pub fn next_tags(next: Int, count: Size) -> List<Tag>? {
  require next >= first_serial

  claim (result is not none) == (next + count - 1 <= last_serial)
  claim if result is some(tags) {
    tags.size == count and every i in 0..count { tags[i].serial() == next + i }
  }

  // No tag comes twice, and none could have come from an earlier serial number.
  claim if result is some(tags) {
    every i in 0..count {
      tags[i].serial() >= next and every j in 0..i { tags[j] != tags[i] }
    }
  }

  if count > last_serial + 1 - next { return none }
  List.filled_by(count, i => Tag.of_serial(next + i))
}

// ## Tags as text

spec fn spells(text: Str, digits: Digits) -> Bool {
  text.size == tag_size and every i in 0..tag_size { text[i] == '0' + digits[i] }
}

// Returns none unless `text` is exactly eight digits.
pub fn read_digits(text: Str) -> Digits? {
  claim (result is not none)
    == (text.size == tag_size and every i in 0..text.size { '0' <= text[i] <= '9' })
  claim if result is some(digits) { spells(text, digits) }

  if text.size != tag_size { return none }
  var digits: Digits = [0; tag_size]
  for at in 0..tag_size {
    if not text[at].is_digit() { return none }
    digits[at] = Int(text[at] - '0')
  }

  digits
}

// JSON and SQL both keep a tag as this text, and reading one tests its check digit.
pub Tag is Shown {
  fn text(self) -> Text {
    claim spells(result, @digits)

    var text = ""
    for digit in @digits { text.push(u8('0' + digit)) }
    text
  }
}

pub Tag is FromText {
  misfit = "must be eight digits that pass the check"
  fn read(text: Str) -> Tag? {
    claim every tag: Tag { (result == some(tag)) == spells(text, tag.digits) }

    Tag.checked(try read_digits(text))
  }
}
