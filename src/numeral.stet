// Finds where a numeral ends in a text, and gives it the standard spelling that value.stet reads.
//
// A numeral takes in all that may belong to it, even if it then can't be read. Stopping early would
// leave its tail to be read as a number of its own, as with the 2個 of 1/2個.

part lemmas/numeral

import ./meaning { marks, marks_of, spells }
import ./number { Digit, Number }
import ./value { Flaw }

type Symbol =
  | arabic(Digit)
  | kanji(Digit)
  | scale(Str)  // A place or a unit, in its standard spelling.

// The escapes are radicals that look like numerals, as in text that's copied from a PDF.
table symbol_of(c: Char) -> Symbol? {
  '0'..='9'                                  => :arabic(Int(c) - Int('0'))
  '０'..='９'                                => :arabic(Int(c) - Int('０'))
  '〇' or '零' or '○' or '◯'                 => :kanji(0)
  '一' or '壱' or '壹' or '弌' or '\u{2f00}' => :kanji(1)
  '二' or '弐' or '貳' or '貮' or '弍' or '\u{2f06}' => :kanji(2)
  '三' or '参' or '參' or '弎'               => :kanji(3)
  '四'                                       => :kanji(4)
  '五' or '伍'                               => :kanji(5)
  '六'                                       => :kanji(6)
  '七'                                       => :kanji(7)
  '八' or '\u{2f0b}'                         => :kanji(8)
  '九'                                       => :kanji(9)
  '十' or '拾' or '\u{2f17}'                 => :scale("十")
  '廿'                                       => :scale("2十")
  '卅' or '丗'                               => :scale("3十")
  '卌'                                       => :scale("4十")
  '百' or '佰' or '陌'                       => :scale("百")
  '千' or '阡' or '仟'                       => :scale("千")
  '万' or '萬'                               => :scale("万")
  '億'                                       => :scale("億")
  '兆'                                       => :scale("兆")
  '京'                                       => :scale("京")
  '垓'                                       => :scale("垓")
  else                                       => none
}

// A circle is often typed for 〇, as in 二○二七年, but it's also a bullet.
fn is_circle(c: Char) -> Bool { c is '○' | '◯' }

fn is_narrow_space(c: Char) -> Bool { c is ' ' | '\u{a0}' | '\u{2009}' | '\u{202f}' }

fn is_space(c: Char) -> Bool { is_narrow_space(c) or c == '\u{3000}' }

// These may be inside a number, as in 1億 2000万 and 1'000.
pub fn is_space_or_apostrophe(c: Char) -> Bool { is_space(c) or c is '\'' | '’' }

fn is_hundred_or_more(c: Char) -> Bool {
  claim result == meaning.is_hundred_or_more(Int(c))

  symbol_of(c) is some(:scale("百" | "千" | "万" | "億" | "兆" | "京" | "垓"))
}

pub fn is_numeral(c: Char) -> Bool {
  claim result == meaning.is_numeral(Int(c))

  symbol_of(c) is not none
}

fn first_symbol(text: Str) -> Symbol? {
  claim if utf8_chars(text).first() is some(first) { is_kind_of(result, first) }

  var rest = text
  symbol_of(try rest.next_char())
}

pub type Numeral {
  pub readonly size: Size,  // With its sign, if it has one.
  pub readonly is_negative: Bool,
  standard: Text,  // Without the sign.
  is_unclear: Bool,
  begins_with_digit: Bool,
}

// The standard spelling means the same as what was written, or else it means no number at all.
pub spec fn Numeral.stands_for(self, written: [u8]) -> Bool {
  marks(written) == (if @is_negative { [:minus] + marks(@standard) } else { marks(@standard) })
    or marks(@standard).has(:other)
}

spec fn respells(standard: [u8], written: [u8]) -> Bool {
  marks(standard) == marks(written) or marks(standard).has(:other)
}

pub fn Numeral.value(self) -> Number {
  claim if succeeds {
    every written: Text {
      if @stands_for(written) { spells(marks(written), result) }
    }
  }

  if @is_unclear { fail Flaw.unclear }
  if @standard.contains("垓") { fail Flaw.too_large }
  Number { ..value.parse(@standard), is_negative: @is_negative }
}

const digits_and_marks = ascii_set("0123456789,.")

// Whether it has no place and no unit. It may have commas and a point.
pub fn Numeral.has_only_digits(self) -> Bool {
  @standard.trim_start_chars(digits_and_marks).is_empty()
}

// The numeral as if it stopped after the 3 of 3千 or 三十五, and the place that comes next. There's
// none for 千, 3万5千 or 卅.
pub fn Numeral.digits_before_place(self) -> (Numeral, Str)? {
  rest = @standard.trim_start_chars(digits_and_marks)
  place = rest.first_chars(1)
  if not @begins_with_digit or place is not "十" | "百" | "千" { return none }
  (Numeral { ..self, standard: @standard[..@standard.size - rest.size] }, place)
}

pub fn Numeral.largest_unit(self) -> Str? {
  claim if result is some(unit) { meaning.is_unit(unit) }

  for unit in ["京", "兆", "億", "万"] {
    if @standard.contains(unit) { return unit }
  }

  none
}

// The numeral as if the unit were written after it.
pub fn Numeral.with_unit(self, unit: Str) -> Numeral {
  claim every written: Text {
    if @stands_for(written) { result.stands_for(written + unit) }
  }

  Numeral { ..self, standard: @standard + unit }
}

// Whether the text begins with a numeral, or with a minus sign and then one.
pub fn begins(text: Str) -> Bool {
  claim if meaning.has_number_at(text, 0) { result }

  begins_unsigned(without_minus(text))
}

// Returns the size of the minus sign that the text begins with, or 0 unless a numeral follows one.
pub fn sign_size(text: Str) -> Size {
  claim text.is_boundary(result)
  claim result == 0 or (result == meaning.minus_size(text, 0) and begins_unsigned(text[result..]))
  claim if meaning.has_number_at(text, 0) { result == meaning.minus_size(text, 0) }

  var rest = text
  is_sign = rest.next_char() is some(c) and is_minus(c) and begins_unsigned(rest)
  if is_sign { text.size - rest.size } else { 0 }
}

fn is_minus(c: Char) -> Bool { c is '-' | '\u{2212}' | '\u{ff0d}' }

fn without_minus(text: Str) -> Str {
  var rest = text
  if rest.next_char() is some(c) and is_minus(c) { rest } else { text }
}

fn begins_unsigned(text: Str) -> Bool {
  claim if meaning.has_numeral_at(text, 0) { result }

  var rest = text
  first = rest.next_char() else return false
  begins_by_itself(first, rest) or (means_some(first) and begins_with_numerator(rest))
}

fn means_some(c: Char) -> Bool { c is '何' | '数' | '數' | '幾' }

// Whether the text begins as 数分の1 does, after any sign. Its 数 is then a numeral, but only for
// the sake of the number after the 分の.
pub fn begins_rough_fraction(text: Str) -> Bool {
  claim if result { not meaning.may_be_joined(text) }

  var rest = without_minus(text)
  rest.next_char() is some(first) and means_some(first) and begins_with_numerator(rest)
}

fn begins_with_numerator(text: Str) -> Bool {
  var rest = without_minus(text.strip_prefix("分の") else return false)
  rest.next_char() is some(first) and begins_by_itself(first, rest)
}

// 兆 and 京 don't begin a numeral, since they end words such as 東京. A word for "some" does in
// 何百 or 数千万, where the rest alone would be read as an exact number.
fn begins_by_itself(first: Char, rest: Str) -> Bool {
  if means_some(first) { return first_symbol(rest) is some(:scale(_)) }

  // These formal digits also end words, as in 北陸十人, so they only count before a formal scale.
  if first is '肆' | '陸' | '漆' | '捌' | '玖' {
    return rest.first_chars(1) is "拾" | "佰" | "陌" | "阡" | "仟" | "萬" | "億" | "兆" | "京"
  }

  // A circle is taken for a bullet, except in the likes of ○千 and ○．五.
  if is_circle(first) {
    return first_symbol(rest) is some(:scale(_)) or begins_with_decimals(rest)
  }

  is_numeral(first) and first is not '兆' | '京'
}

fn begins_with_decimals(text: Str) -> Bool {
  var rest = text
  rest.next_char() is some('点' | '.' | '．' | '・' | '･') and first_symbol(rest) is some(:kanji(_))
}

// Whether a numeral begins with a zero that may belong with the last digit of the plain text before
// it, as in 第一〇回 or A400円. A circle there is only a bullet.
pub fn is_zero_after_digit(plain: Str, numeral: Str) -> Bool {
  claim result == meaning.cuts_before_zero(plain, numeral)

  var start = plain
  last = start.next_back() else return false
  proof meaning.last_char(plain, start.size)
  not is_circle(last)
    and (symbol_of(last), first_symbol(numeral)) is (some(:arabic(_)), some(:arabic(0)))
      | (some(:kanji(_)), some(:kanji(0)))
}

// Returns the size of the space after the numeral that ends at this byte, if its number may go on
// after that, as in 120 百万 and 1億 2000万. Otherwise it's 0. The numeral doesn't take in what
// follows, since that may be an ordinary word, as in 2027 千歳.
pub fn inner_space_size(text: Str, end: Size) -> Size {
  require text.is_boundary(end)

  claim text.is_boundary(end + result)
  claim every size: Int {
    if meaning.goes_on_after_space(text, end, size) { result == size }
  }

  var before = text[..end], rest = text[end..]
  if not (rest.next_char() is some(c) and is_space(c)) { return 0 }

  var beyond = rest
  next = beyond.next_char() else return 0
  last = before.next_back()
  proof if last is not none { meaning.last_char(text[..end], before.size) }
  goes_on = is_hundred_or_more(next)
    or (last is some(scale) and is_hundred_or_more(scale) and is_numeral(next) and begins(rest))
  if goes_on { text.size - end - rest.size } else { 0 }
}

pub spec fn ends_whole(text: [u8], size: Int) -> Bool {
  0 <= size <= text.size
    and not meaning.cuts_numeral(utf8_chars(text[..size]), utf8_chars(text[size..]))
}

// Returns the numeral that the text begins with, if any, and with any sign.
pub fn at_start(text: Str) -> Numeral? {
  claim if result is some(found) { found.size > 0 and text.is_boundary(found.size) }
  claim (result is not none) == begins(text)
  claim if result is some(found) { found.stands_for(text[..found.size]) }
  claim if result is some(found) { ends_whole(text, found.size) }

  if not begins(text) { return none }

  sign = sign_size(text)
  found = unsigned_at_start(text[sign..])
  proof ends_whole_in_longer(text, sign, found.size)
  proof marks_of_signed(text, sign, found.size)
  Numeral { ..found, size: sign + found.size, is_negative: sign > 0 }
}

// The same for a numeral that's joined to the one before it, and so may begin with 兆 or 京.
pub fn joined_at_start(text: Str) -> Numeral? {
  claim if result is some(found) {
    found.size > 0 and text.is_boundary(found.size) and ends_whole(text, found.size)
  }

  claim if meaning.may_be_joined(text) { result is not none }
  claim if at_start(text) is some(found) { result is some(same) and same.size == found.size }

  var rest = text
  if rest.next_char() is some('兆' | '京') { unsigned_at_start(text) } else { at_start(text) }
}

fn unsigned_at_start(text: Str) -> Numeral {
  proved require not text.is_empty()

  claim result.size > 0 and text.is_boundary(result.size)
  claim respells(result.standard, text[..result.size])
  claim ends_whole(text, result.size)

  var rest = text, size = 0, standard = "", previous: Symbol? = none
  var last_kanji = List<Digit>()  // The last run of digits, if it's in kanji.
  var is_mixed = false  // A zero was in the other script, so any digit may be part of the number.
  while rest.next_char() is some(c) {
    invariant text.is_boundary(size) and rest == text[size..]
    invariant size == text.size - rest.size and respells(standard, text[..size])
    invariant if utf8_chars(text[..size]).last() is some(last) { is_kind_of(previous, last) }

    spec before = standard
    proof meaning.takes_one_char(text, size, Int(c), rest)
    proof symbol_is_right(c)

    symbol = symbol_of(c)

    // The digits of one number are in one script, so 唯一3人 has a 3 and not a 13. But the zero of
    // 2〇27年 is a slip or a blank.
    if are_two_scripts(previous, symbol) and not is_mixed {
      if symbol is not some(:arabic(0) | :kanji(0)) { break }
      is_mixed = true
    }

    match symbol {
      some(:arabic(digit)) => {
        standard.add_int(digit)
        last_kanji.clear()
      }
      some(:kanji(digit)) => {
        standard.add_int(digit)
        if previous is some(:scale(_)) { last_kanji.clear() }
        last_kanji.push(digit)
      }
      some(:scale(spelling)) => standard.add(spelling)
      none if size == 0 => standard.add("?")
      none if is_thousands_gap(previous, c, rest) => standard.add(";")
      none => {
        // Once the scripts are mixed, a mark joins whichever of them comes next.
        script = if is_mixed { first_symbol(rest) } else { previous }
        standard.add(separator(script, c, rest) else break)
      }
    }

    // What was just added means the same as c.
    spec added = standard.bytes[before.size..]
    prove standard == before + added
    proof digits_are_written()
    proof respells_more(before, added, text[..size], text[..text.size - rest.size], Int(c))

    previous = symbol
    size = text.size - rest.size
  }

  is_unclear = is_mixed or is_vague(last_kanji, standard) or has_blank(text[..size])
  begins_with_digit = first_symbol(text) is some(:arabic(_) | :kanji(_))
  Numeral { size, is_negative: false, standard, is_unclear, begins_with_digit }
}

fn are_two_scripts(first: Symbol?, second: Symbol?) -> Bool {
  (first, second) is (some(:arabic(_)), some(:kanji(_))) | (some(:kanji(_)), some(:arabic(_)))
}

// Returns the standard spelling of a mark that has a numeral on both sides, or none if it only
// comes between two numbers.
fn separator(previous: Symbol?, mark: Char, rest: Str) -> Str? {
  claim if result is some(spelling) {
    marks(spelling) == marks_of(Int(mark)) or marks(spelling) == [:other]
  }

  claim if result is none and utf8_chars(rest).first() is some(beyond) {
    every last: Int {
      if is_kind_of(previous, last) { not meaning.is_inner_mark(last, Int(mark), beyond) }
    }
  }

  claim if result is none {
    every last: Int {
      if is_kind_of(previous, last) and mark is '、' | '､' {
        not meaning.may_mark_thousands(last, Int(mark), utf8_chars(rest))
      }
    }
  }

  match (try previous, mark, try first_symbol(rest)) {
    (:arabic(_), ',' | '，', :arabic(_)) => ","
    // A comma, or a break between two numbers. ";" stands for that doubt.
    (:arabic(_), '、' | '､', :arabic(_)) if begins_with_three_arabic_digits(rest) => ";"
    (:kanji(_), ',' | '，' | '、' | '､', :kanji(_)) if begins_with_three_kanji_digits(rest) => ","
    (:arabic(_), '.' | '．', :arabic(_)) | (:kanji(_), '.' | '．', :kanji(_)) => "."
    // A decimal point, or a count of items before their price.
    (:kanji(_) | :scale(_), '点', :kanji(_)) if has_unit_after_digits(rest) => ";"
    (:kanji(_) | :scale(_), '点' | '.' | '．', :kanji(_)) if not has_place_after_digits(rest) => "."
    // These may be decimal points, or end a sentence or an item of a list.
    (:scale(_), '.' | '．', :arabic(_) | :kanji(_)) | (_, '・' | '･', :arabic(_) | :kanji(_)) => "?"
    // A fraction, a ratio or a time. Unicode has two slashes of its own for fractions.
    (last, '/' | '\u{ff0f}' | '\u{2044}' | '\u{2215}' | ':' | '：', next)
      if not are_two_scripts(last, next) => "?"
    else => none
  }
}

// The marks of 12 000円, 12'000円, 12_000円 and 12, 000円 are in the same doubt as that of
// 12、000円.
fn is_thousands_gap(previous: Symbol?, mark: Char, rest: Str) -> Bool {
  claim every last: Int {
    if is_kind_of(previous, last)
        and meaning.may_mark_thousands(last, Int(mark), utf8_chars(rest)) {
      result or mark is '、' | '､'
    }
  }

  // Inside a numeral, a space only follows a mark if that's such a comma.
  if previous is none { return is_narrow_space(mark) }
  if previous is not some(:arabic(_)) { return false }

  var digits = rest
  is_mark = if mark is ',' | '，' {
    digits.next_char() is some(c) and is_narrow_space(c)
  } else {
    is_narrow_space(mark) or mark is '\'' | '’' | '_'
  }

  is_mark and begins_with_three_arabic_digits(digits)
}

// Tells 12、000円 and 12 000円 from 2、3人 and 2 30円.
fn begins_with_three_arabic_digits(text: Str) -> Bool {
  claim result == meaning.begins_with_three_arabic(utf8_chars(text))

  var rest = text, count = 0
  while count <= 3 and rest.next_char() is some(c) and symbol_of(c) is some(:arabic(_)) {
    invariant 0 <= count <= utf8_chars(text).size and utf8_chars(rest) == utf8_chars(text)[count..]
    invariant every at in 0..count { meaning.has_arabic_at(utf8_chars(text), at) }

    count += 1
  }

  count == 3
}

// Tells the 、 of 一、五〇〇円 from that of 二、三人.
fn begins_with_three_kanji_digits(text: Str) -> Bool { kanji_digits(text).char_count() == 3 }

// Tells 三点五百円, where 点 counts items, from the decimal 三点五キロ.
fn has_place_after_digits(text: Str) -> Bool {
  symbol_after_digits(text) is some(:scale("十" | "2十" | "3十" | "4十" | "百" | "千"))
}

// Tells 三点五万円, which may be three items or 3.5万, from the decimal 三点五キロ.
fn has_unit_after_digits(text: Str) -> Bool {
  symbol_after_digits(text) is some(:scale("万" | "億" | "兆" | "京" | "垓"))
}

fn symbol_after_digits(text: Str) -> Symbol? { first_symbol(text.trim_prefix(kanji_digits(text))) }

// Returns the run of kanji digits that the text begins with.
fn kanji_digits(text: Str) -> Str {
  var rest = text, size = 0
  while rest.next_char() is some(c) and symbol_of(c) is some(:kanji(_)) {
    size = text.size - rest.size
  }

  text[..size]
}

// 二三人 and 五六百円 may mean "two or three" and "five or six hundred".
// 100、200円, 100 200円 and 三点五万円 may be one number or two, so they can't even be called too
// large.
fn is_vague(last_kanji: [Digit], standard: Str) -> Bool {
  if standard.has(';') { return true }

  last_kanji is [low, high] and low > 0 and high == low + 1 and not standard.has('.')
}

// Tells the blanks in 〇〇円, 一億〇万円 and 〇〇．〇% from the zeros in 〇円, 〇点五 and 百〇五.
fn has_blank(numeral: Str) -> Bool {
  // A first circle may be a bullet, or the end of a longer blank.
  if numeral.first_chars(1).char_list().any(is_circle) { return true }

  // Since the start or the last scale, there have been this many 〇, and perhaps something else.
  var zeros = 0, has_more = false
  for c in numeral.chars {
    match symbol_of(c) {
      some(:kanji(0)) => zeros += 1
      some(:scale(_)) => {
        if zeros > 0 and not has_more { return true }
        zeros = 0
        has_more = false
      }
      none if zeros > 1 and not has_more => return true
      else => has_more = true
    }
  }

  zeros > 0 and not has_more and numeral.char_count() > 1
}
