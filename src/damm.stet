// The Damm check, for numbers of any length, and the proofs that it catches typing slips.

pub type Digit = Int where 0 <= it <= 9

// Damm's quasigroup of order 10. The row is the interim digit, and the column is the next digit.
// Labels are already printed with it, so it can never change.
const quasigroup: [[Digit; 10]; 10] = [
  [0, 3, 1, 7, 5, 9, 8, 6, 4, 2],
  [7, 0, 9, 2, 1, 5, 4, 8, 6, 3],
  [4, 2, 0, 6, 8, 7, 1, 3, 5, 9],
  [1, 7, 5, 0, 9, 8, 3, 4, 2, 6],
  [6, 1, 2, 3, 0, 4, 5, 9, 7, 8],
  [3, 6, 7, 4, 2, 0, 9, 5, 8, 1],
  [5, 8, 6, 9, 7, 2, 0, 1, 3, 4],
  [8, 9, 4, 5, 3, 6, 2, 0, 1, 7],
  [9, 4, 3, 8, 6, 1, 7, 2, 0, 5],
  [2, 5, 8, 1, 4, 3, 6, 7, 9, 0],
]

fn step(interim: Digit, next: Digit) -> Digit { quasigroup[interim][next] }

// The interim digit once the first `count` digits have been read.
pub spec fn interim_after(digits: [Digit], count: Int) -> Digit {
  if count <= 0 or count > digits.size { return 0 }
  step(interim_after(digits, count - 1), digits[count - 1])
}

pub spec fn is_valid(digits: [Digit]) -> Bool { interim_after(digits, digits.size) == 0 }

// Returns the digit to write after `digits`, so that the whole number passes.
pub fn check_digit(digits: [Digit]) -> Digit {
  claim result == interim_after(digits, digits.size)

  var interim: Digit = 0
  for digit in digits { interim = step(interim, digit) }

  interim
}

pub fn passes(digits: [Digit]) -> Bool {
  claim result == is_valid(digits)

  check_digit(digits) == 0
}

// ## Typing slips

pub spec fn is_changed_at(meant: [Digit], typed: [Digit], at: Int) -> Bool {
  meant.size == typed.size
    and 0 <= at < meant.size
    and typed[at] != meant[at]
    and every i in 0..meant.size { i == at or typed[i] == meant[i] }
}

pub spec fn is_swapped_at(meant: [Digit], typed: [Digit], at: Int) -> Bool {
  meant.size == typed.size
    and 0 <= at < meant.size - 1
    and meant[at] != meant[at + 1]
    and typed[at] == meant[at + 1]
    and typed[at + 1] == meant[at]
    and every i in 0..meant.size { i == at or i == at + 1 or typed[i] == meant[i] }
}

// One digit was changed, or two adjacent unequal digits were swapped.
pub spec fn is_one_slip(meant: [Digit], typed: [Digit]) -> Bool {
  any at in 0..meant.size {
    is_changed_at(meant, typed, at) or is_swapped_at(meant, typed, at)
  }
}

// Any number passes once its check digit is written after it.
pub proof fn check_digit_makes_it_valid(body: [Digit], whole: [Digit]) {
  require whole.size == body.size + 1
  require every i in 0..body.size { whole[i] == body[i] }
  require whole[body.size] == interim_after(body, body.size)
  claim is_valid(whole)
}

pub proof fn every_slip_is_caught(meant: [Digit], typed: [Digit]) {
  require is_valid(meant), is_one_slip(meant, typed)
  claim not is_valid(typed)

  prove every at in 0..meant.size {
    if is_changed_at(meant, typed, at) { not is_valid(typed) }
  } by {
    change_is_caught(meant, typed, at)
  }

  prove every at in 0..meant.size {
    if is_swapped_at(meant, typed, at) { not is_valid(typed) }
  } by {
    swap_is_caught(meant, typed, at)
  }
}

// The interim digits agree up to the slip, differ just after it, and never meet again.
proof fn change_is_caught(meant: [Digit], typed: [Digit], at: Int) {
  require is_valid(meant), is_changed_at(meant, typed, at)
  claim not is_valid(typed)

  rows_have_no_repeats(interim_after(meant, at), meant[at], typed[at])
  stay_apart(meant, typed, at + 1, meant.size)
}

proof fn swap_is_caught(meant: [Digit], typed: [Digit], at: Int) {
  require is_valid(meant), is_swapped_at(meant, typed, at)
  claim not is_valid(typed)

  order_matters(interim_after(meant, at), meant[at], meant[at + 1])
  stay_apart(meant, typed, at + 2, meant.size)
}

proof fn stay_apart(a: [Digit], b: [Digit], from: Int, to: Int) {
  require 0 <= from <= to <= a.size, a.size == b.size
  require interim_after(a, from) != interim_after(b, from)
  require every i in from..to { a[i] == b[i] }
  claim interim_after(a, to) != interim_after(b, to)

  if from < to {
    stay_apart(a, b, from, to - 1)
    columns_have_no_repeats(interim_after(a, to - 1), interim_after(b, to - 1), a[to - 1])
  }
}

// ## What the proofs need of the table

proof fn rows_have_no_repeats(interim: Digit, a: Digit, b: Digit) {
  claim if a != b { step(interim, a) != step(interim, b) }
}

proof fn columns_have_no_repeats(a: Digit, b: Digit, next: Digit) {
  claim if a != b { step(a, next) != step(b, next) }
}

proof fn order_matters(interim: Digit, a: Digit, b: Digit) {
  claim if a != b { step(step(interim, a), b) != step(step(interim, b), a) }
}
