part of meaning

pub proof fn marks_join(first: [u8], second: [u8]) {
  require is_utf8(first)

  claim marks(first + second) == marks(first) + marks(second)
}

pub proof fn marks_push(text: [u8], byte: u8) {
  require is_utf8(text), byte < 128

  claim is_utf8(text + [byte])
  claim marks(text + [byte]) == marks(text) + marks_of(byte)

  utf8_push(text, byte)
}

pub proof fn worth_of_digits(digits: [Mark]) {
  require every mark in digits { mark is :digit(_) }

  claim worth(digits) == digits_worth(digits)
}

pub proof fn spells_decimal(before: [Mark], fraction: [Mark], scales: [Mark], number: Number) {
  require is_whole(before + scales),
    are_scales(scales),
    every mark in fraction { mark is :digit(_) }
  require is_sum(number, worth(before + scales), fraction, product(scales))

  claim spells_unsigned(before + [:point] + fraction + scales, number)
}

pub spec fn ascii_digit_marks(digits: [u8]) -> [Mark] {
  digits.map(byte => Mark.digit(Int(byte) - '0'))
}

pub proof fn marks_of_ascii_digits(digits: [u8]) {
  require every byte in digits { byte.is_digit() }

  claim is_utf8(digits) and marks(digits) == ascii_digit_marks(digits)

  if digits.last() is some(last) {
    before = digits[..digits.size - 1]
    marks_of_ascii_digits(before)
    marks_push(before, last)
  }
}

// The character at this byte reaches the end of the text.
pub proof fn last_char(text: Str, at: Int) {
  require 0 <= at < text.size, utf8_whole(text, at), at + utf8_width(text[at]) == text.size

  claim utf8_chars(text).last() == utf8_point(text, at)

  utf8_chars_cut(text, at)
}

// `next_char` gave c and left `rest`, starting from this byte.
pub proof fn takes_one_char(text: Str, at: Int, c: Int, rest: Str) {
  require at < text.size, text.is_boundary(at), utf8_whole(text[at..], 0)
  require c == utf8_point(text[at..], 0), rest == text.bytes[at..][utf8_width(text[at])..]

  claim utf8_chars(text[at..]) == [c] + utf8_chars(rest)
  claim utf8_chars(text.bytes[..text.size - rest.size]) == utf8_chars(text[..at]) + [c]

  char = text.bytes[at..at + utf8_width(text[at])]
  prove text.bytes[..at + char.size] == text.bytes[..at] + char
}
