part of meaning

pub proof fn marks_join(first: [u8], second: [u8]) {
  require is_utf8(first)

  claim marks(first + second) == marks(first) + marks(second)

  utf8_chars_join(first, second)
}

pub proof fn marks_push(text: [u8], byte: u8) {
  require is_utf8(text), byte < 128

  claim is_utf8(text + [byte])
  claim marks(text + [byte]) == marks(text) + marks_of(byte)

  utf8_push(text, byte)
}

pub proof fn worth_of_digits(digits: [Mark]) {
  require every mark in digits { mark is :digit(_) }

  claim worth(digits) == digits_worth(digits)
}

pub proof fn worth_of_parts(count: [Mark], scale: Int, rest: [Mark]) {
  require scale > 1, is_below(count, scale), is_below(rest, scale)

  claim worth(count + [:scale(scale)] + rest)
    == (if count.size == 0 { 1 } else { worth(count) }) * scale + worth(rest)

  whole = count + [Mark.scale(scale)] + rest
  prove whole[count.size] == :scale(scale)
  prove largest_scale(whole) == scale
  prove whole.find(:scale(scale)) == count.size
  prove whole[..count.size] == count and whole[count.size + 1..] == rest
}
