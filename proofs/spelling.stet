// How a fraction is written and read, and the proof that reading undoes writing.

import ./fraction { Fraction, is_quotient, quotient }

pub spec fn written(a: Fraction) -> [u8] {
  if a.is_integer() {
    signed_decimal(a.top)
  } else {
    signed_decimal(a.top) + "/" + decimal(a.bottom)
  }
}

// The value of an optional sign and then some digits, or none for any other text.
pub spec fn number_in(text: [u8], max_digits: Int) -> Int? {
  sign = text.first()
  digits = if sign == '-' or sign == '+' { text[1..] } else { text }
  if not (0 < digits.size <= max_digits and every c in digits { '0' <= c <= '9' }) { return none }
  if sign == '-' { -value_of_digits(digits, 10) } else { value_of_digits(digits, 10) }
}

// The value of one number, or of two with a slash between them.
pub spec fn fraction_in(text: [u8], max_digits: Int) -> Fraction? {
  (above, below) = text.cut('/')
  top = try number_in(above, max_digits)
  bottom = try number_in(below else "1", max_digits)
  if bottom == 0 { none } else { quotient(top, bottom) }
}

spec fn digit_count(n: Int) -> Int { decimal(max(n, -n)).size }

// How many digits the longer half has.
pub spec fn longest_half(a: Fraction) -> Int { max(digit_count(a.top), digit_count(a.bottom)) }

pub proof fn reads_back(a: Fraction, max_digits: Int) {
  claim fraction_in(written(a), max_digits)
    == if longest_half(a) <= max_digits { some(a) } else { none }
  claim longest_half(a) <= written(a).size

  integer_reads_back(a.top, max_digits)
  integer_reads_back(a.bottom, max_digits)                 // Each half reads back by itself.
  cut_join(signed_decimal(a.top), '/', decimal(a.bottom))  // The only slash is between them.
  is_quotient(a, a.top, a.bottom)
}

proof fn integer_reads_back(n: Int, max_digits: Int) {
  claim number_in(signed_decimal(n), max_digits)
    == if digit_count(n) <= max_digits { some(n) } else { none }
  claim not signed_decimal(n).has('/')
}
