part of meaning

pub proof fn marks_join(first: [u8], second: [u8]) {
  require is_utf8(first)

  claim marks(first + second) == marks(first) + marks(second)

  utf8_chars_join(first, second)
}

pub proof fn marks_push(text: [u8], byte: u8) {
  require is_utf8(text), byte < 128

  claim is_utf8(text + [byte])
  claim marks(text + [byte]) == marks(text) + marks_of(byte)

  utf8_push(text, byte)
}

pub proof fn worth_of_digits(digits: [Mark]) {
  require every mark in digits { mark is :digit(_) }

  claim worth(digits) == digits_worth(digits)
}

pub proof fn worth_of_parts(count: [Mark], scale: Int, rest: [Mark]) {
  require scale > 1, is_below(count, scale), is_below(rest, scale)

  claim worth(count + [:scale(scale)] + rest)
    == (if count.size == 0 { 1 } else { worth(count) }) * scale + worth(rest)

  whole = count + [Mark.scale(scale)] + rest
  prove whole[count.size] == :scale(scale)
  prove largest_scale(whole) == scale
  prove whole.find(:scale(scale)) == count.size
  prove whole[..count.size] == count and whole[count.size + 1..] == rest
}

pub proof fn spells_whole(whole: [Mark], number: Number) {
  require is_whole(whole), number.whole == worth(whole), number.decimals.is_empty()

  claim spells(whole, number)
}

pub proof fn spells_decimal(before: [Mark], fraction: [Mark], scales: [Mark], number: Number) {
  require is_whole(before + scales),
    are_scales(scales),
    every mark in fraction { mark is :digit(_) }
  require is_sum(number, worth(before + scales), fraction, product(scales))

  claim spells(before + [:point] + fraction + scales, number)

  numeral = before + [Mark.point] + fraction + scales
  after = fraction + scales
  prove every at in 0..before.size { numeral[at] == (before + scales)[at] }
  prove numeral[before.size] == :point
  prove numeral.find(:point) == before.size
  prove numeral[..before.size] == before and numeral[before.size + 1..] == after
  prove scales.size == 0 or after[fraction.size] == scales[0]
  prove (after.find_where(mark => mark is not :digit(_)) else after.size) == fraction.size
  prove after[..fraction.size] == fraction and after[fraction.size..] == scales
}

pub spec fn ascii_digit_marks(digits: [u8]) -> [Mark] {
  digits.map(byte => Mark.digit(Int(byte) - '0'))
}

pub proof fn marks_of_ascii_digits(digits: [u8]) {
  require every byte in digits { byte.is_digit() }

  claim is_utf8(digits) and marks(digits) == ascii_digit_marks(digits)

  if digits.last() is some(last) {
    before = digits[..digits.size - 1]
    marks_of_ascii_digits(before)
    marks_push(before, last)
    prove digits == before + [last]
  }
}

pub proof fn spelling_is_clear(numeral: [Mark], number: Number) {
  claim if spells(numeral, number) { not numeral.has(:other) }
}
