// Works out which tags a mistyped number could have come from.
import ./damm { is_changed_at, is_one_slip, is_swapped_at }
import ./numbering { Digits, Tag, tag_size }

// Returns every tag that one slip turns into `typed`, whether or not it has been issued.
pub fn nearest_tags(typed: Digits) -> List<Tag> {
  claim every tag in result { is_one_slip(tag.digits, typed) }
  claim every meant: Tag {
    if is_one_slip(meant.digits, typed) { result.has(meant) }
  }

  var found = List<Tag>()
  for at in 0..tag_size {
    found.append(before_change(typed, at))
    if before_swap(typed, at) is some(tag) { found.push(tag) }
  }

  found
}

type Position = Int where 0 <= it < tag_size

fn before_change(typed: Digits, at: Position) -> List<Tag> {
  claim every tag in result { is_changed_at(tag.digits, typed, at) }
  claim every meant: Tag {
    if is_changed_at(meant.digits, typed, at) { result.has(meant) }
  }

  var found = List<Tag>()
  for digit in 0..10 {
    invariant every meant: Tag {
      if is_changed_at(meant.digits, typed, at) and meant.digits[at] < digit { found.has(meant) }
    }

    var digits = typed
    digits[at] = digit
    if digit != typed[at] and Tag.checked(digits) is some(tag) { found.push(tag) }
  }

  found
}

fn before_swap(typed: Digits, at: Position) -> Tag? {
  claim if result is some(tag) { is_swapped_at(tag.digits, typed, at) }
  claim every meant: Tag {
    if is_swapped_at(meant.digits, typed, at) { result == some(meant) }
  }

  if at == tag_size - 1 or typed[at] == typed[at + 1] { return none }
  var digits = typed
  digits.swap(at, at + 1)
  Tag.checked(digits)
}

// So a slip never leads to another asset, and the tag that was meant is always a candidate.
pub proof fn a_slip_is_noticed_and_traced(meant: Tag, typed: Digits) {
  require is_one_slip(meant.digits, typed)
  claim Tag.checked(typed) is none
  claim nearest_tags(typed).has(meant)

  damm.every_slip_is_caught(meant.digits, typed)
}
