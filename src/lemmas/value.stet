part of value

proof fn cut_at_scale(text: Str, count: Str, scale: Scale, rest: Str) {
  require text == count + scale.kanji + rest,
    scale.value > 1,
    marks(scale.kanji) == [:scale(scale.value)]

  claim marks(text) == marks(count) + [:scale(scale.value)] + marks(rest)
  claim if is_below(marks(count), scale.value) and is_below(marks(rest), scale.value) {
    is_below(marks(text), scale.value + 1)
      and worth(marks(text))
        == (if marks(count).size == 0 { 1 } else { worth(marks(count)) }) * scale.value
          + worth(marks(rest))
  }
}

proof fn marks_of_decimal(before: Str, digits: Str, scale: Str) {
  require every byte in digits.bytes { byte.is_digit() }

  claim marks(before + "." + digits + scale)
    == marks(before) + [:point] + marks(digits) + marks(scale)
  claim marks(before + scale) == marks(before) + marks(scale)
  claim marks(digits) == meaning.ascii_digit_marks(digits)

  meaning.marks_of_ascii_digits(digits)
  meaning.marks_push(before, '.')
}
