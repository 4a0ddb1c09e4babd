part of numeral

proof fn respells_more(standard: Str, added: [u8], written: [u8], longer: [u8], c: Int) {
  require respells(standard, written)
  require marks(added) == [:other]
    or (marks(added) == marks_of(c) and utf8_chars(longer) == utf8_chars(written) + [c])

  claim respells(standard + added, longer)
}

// The text is one narrow space and then `rest`.
spec fn is_after_space(text: Str, rest: Str) -> Bool {
  text.size > 0
    and utf8_whole(text, 0)
    and meaning.is_narrow_space(utf8_point(text, 0))
    and rest == text.bytes[utf8_width(text[0])..]
}

spec fn Symbol.marks(self) -> [meaning.Mark] {
  match self {
    :arabic(digit) | :kanji(digit) => [:digit(digit)]
    :scale(spelling) => marks(spelling)
  }
}

// A numeral's symbol tells which script it's in.
spec fn is_kind_of(symbol: Symbol?, c: Int) -> Bool {
  (symbol is some(:arabic(_))) == meaning.is_arabic(c)
    and (symbol is some(:kanji(_))) == meaning.is_kanji_digit(c)
    and (symbol is not none) == meaning.is_numeral(c)
}

proof fn symbol_is_right(c: Char) {
  claim if symbol_of(c) is some(symbol) { symbol.marks() == marks_of(Int(c)) }
  claim is_kind_of(symbol_of(c), Int(c))
}

proof fn digits_are_written() {
  claim every digit: Digit { marks(signed_decimal(digit)) == [:digit(digit)] } by { cases digit }
}

// Whether a numeral is cut short depends only on its last character and what follows.
pub proof fn ends_whole_in_longer(text: Str, start: Int, size: Int) {
  require text.is_boundary(start), size > 0, text[start..].is_boundary(size)
  require ends_whole(text[start..], size)

  claim ends_whole(text, start + size)

  prove text.bytes[..start + size] == text.bytes[..start] + text.bytes[start..][..size]
  prove utf8_chars(text.bytes[..start + size]).last()
    == utf8_chars(text.bytes[start..][..size]).last()
}

proof fn marks_of_signed(text: Str, sign: Int, size: Int) {
  require sign == 0 or sign == meaning.minus_size(text, 0)
  require text.is_boundary(sign), text[sign..].is_boundary(size)

  spec unsigned = marks(text[sign..][..size])
  claim marks(text.bytes[..sign + size]) == if sign > 0 { [:minus] + unsigned } else { unsigned }
}
