// Finds where a numeral ends in a text, and gives it the standard spelling that value.stet reads.
//
// A numeral takes in all that may belong to it, even if it then can't be read. Stopping early would
// leave its tail to be read as a number of its own, as with the 2個 of 1/2個.

part numeral/separators, lemmas/numeral

import ./meaning { marks, marks_of, spells }
import ./number { Digit, Number }
import ./value { Flaw }

type Symbol =
  | arabic(Digit)
  | kanji(Digit)
  | scale(Str)  // A place or a unit, in its standard spelling.

// The escapes are radicals that look like numerals, as in text that's copied from a PDF.
table symbol_of(c: Char) -> Symbol? {
  '0'..='9'                                  => :arabic(Int(c) - Int('0'))
  '０'..='９'                                => :arabic(Int(c) - Int('０'))
  '〇' or '零' or '○' or '◯'                 => :kanji(0)
  '一' or '壱' or '壹' or '弌' or '\u{2f00}' => :kanji(1)
  '二' or '弐' or '貳' or '貮' or '弍' or '\u{2f06}' => :kanji(2)
  '三' or '参' or '參' or '弎'               => :kanji(3)
  '四'                                       => :kanji(4)
  '五' or '伍'                               => :kanji(5)
  '六'                                       => :kanji(6)
  '七'                                       => :kanji(7)
  '八' or '\u{2f0b}'                         => :kanji(8)
  '九'                                       => :kanji(9)
  '十' or '拾' or '\u{2f17}'                 => :scale("十")
  '廿'                                       => :scale("2十")
  '卅' or '丗'                               => :scale("3十")
  '卌'                                       => :scale("4十")
  '百' or '佰' or '陌'                       => :scale("百")
  '千' or '阡' or '仟'                       => :scale("千")
  '万' or '萬'                               => :scale("万")
  '億'                                       => :scale("億")
  '兆'                                       => :scale("兆")
  '京'                                       => :scale("京")
  '垓'                                       => :scale("垓")
  else                                       => none
}

// A circle is often typed for 〇, as in 二○二七年, but it's also a bullet.
fn is_circle(c: Char) -> Bool { c is '○' | '◯' }

fn is_narrow_space(c: Char) -> Bool { c is ' ' | '\u{a0}' | '\u{2009}' | '\u{202f}' }

fn is_space(c: Char) -> Bool { is_narrow_space(c) or c == '\u{3000}' }

// These may be inside a number, as in 1億 2000万 and 1'000.
pub fn is_space_or_apostrophe(c: Char) -> Bool { is_space(c) or c is '\'' | '’' }

fn is_hundred_or_more(c: Char) -> Bool {
  claim result == meaning.is_hundred_or_more(Int(c))

  symbol_of(c) is some(:scale("百" | "千" | "万" | "億" | "兆" | "京" | "垓"))
}

pub fn is_numeral(c: Char) -> Bool {
  claim result == meaning.is_numeral(Int(c))

  symbol_of(c) is not none
}

fn first_symbol(text: Str) -> Symbol? {
  claim if utf8_chars(text).first() is some(first) { is_kind_of(result, first) }

  var rest = text
  symbol_of(try rest.next_char())
}

pub type Numeral {
  pub readonly size: Size,  // With its sign, if it has one.
  pub readonly is_negative: Bool,
  standard: Text,  // Without the sign.
  // It may be meant in more than one way, so it can't even be called too large.
  is_in_doubt: Bool,
  begins_with_digit: Bool,
}

// The standard spelling means the same as what was written, or else it means no number at all.
pub spec fn Numeral.stands_for(self, written: [u8]) -> Bool {
  marks(written) == (if @is_negative { [:minus] + marks(@standard) } else { marks(@standard) })
    or marks(@standard).has(:other)
}

spec fn respells(standard: [u8], written: [u8]) -> Bool {
  marks(standard) == marks(written) or marks(standard).has(:other)
}

pub fn Numeral.value(self) -> Number {
  claim if succeeds {
    every written: Text {
      if @stands_for(written) { spells(marks(written), result) }
    }
  }

  if @is_in_doubt { fail Flaw.unclear }
  if @standard.contains("垓") { fail Flaw.too_large }
  Number { ..value.parse(@standard), is_negative: @is_negative }
}

const digits_and_marks = ascii_set("0123456789,.")

// Whether it has no place and no unit. It may have commas and a point.
pub fn Numeral.has_only_digits(self) -> Bool {
  @standard.trim_start_chars(digits_and_marks).is_empty()
}

// The numeral as if it stopped after the 3 of 3千 or 三十五, and the place that comes next. There's
// none for 千, 3万5千 or 卅.
pub fn Numeral.digits_before_place(self) -> (Numeral, Str)? {
  rest = @standard.trim_start_chars(digits_and_marks)
  place = rest.first_chars(1)
  if not @begins_with_digit or place is not "十" | "百" | "千" { return none }
  (Numeral { ..self, standard: @standard[..@standard.size - rest.size] }, place)
}

pub fn Numeral.largest_unit(self) -> Str? {
  claim if result is some(unit) { meaning.is_unit(unit) }

  for unit in ["京", "兆", "億", "万"] {
    if @standard.contains(unit) { return unit }
  }

  none
}

// The numeral as if the unit were written after it.
pub fn Numeral.with_unit(self, unit: Str) -> Numeral {
  claim every written: Text {
    if @stands_for(written) { result.stands_for(written + unit) }
  }

  Numeral { ..self, standard: @standard + unit }
}

pub type Start =
  | number
  | rough_denominator  // The 数 of 数分の1, which is only a numeral for the sake of the 1.

// Returns the kind of numeral that the text begins with, after any minus sign.
pub fn start_of(text: Str) -> Start? {
  claim if meaning.has_number_at(text, 0) { result is not none }
  claim if result is some(:rough_denominator) { not meaning.may_be_joined(text) }

  unsigned_start_of(without_minus(text))
}

pub fn begins(text: Str) -> Bool {
  claim if meaning.has_number_at(text, 0) { result }

  start_of(text) is not none
}

// Returns the size of the minus sign that the text begins with, or 0 unless a numeral follows one.
pub fn sign_size(text: Str) -> Size {
  claim text.is_boundary(result)
  claim result == 0
    or (result == meaning.minus_size(text, 0) and unsigned_start_of(text[result..]) is not none)
  claim if meaning.has_number_at(text, 0) { result == meaning.minus_size(text, 0) }

  var rest = text
  is_sign = rest.next_char() is some(c) and is_minus(c) and unsigned_start_of(rest) is not none
  if is_sign { text.size - rest.size } else { 0 }
}

fn is_minus(c: Char) -> Bool { c is '-' | '\u{2212}' | '\u{ff0d}' }

fn without_minus(text: Str) -> Str {
  var rest = text
  if rest.next_char() is some(c) and is_minus(c) { rest } else { text }
}

// This and `begins_by_itself` are inline because they run for every character of plain text.
inline fn unsigned_start_of(text: Str) -> Start? {
  claim if meaning.has_numeral_at(text, 0) { result is some(:number) }

  var rest = text
  first = try rest.next_char()
  if begins_by_itself(first, rest) { return :number }
  if means_some(first) and begins_with_numerator(rest) { :rough_denominator } else { none }
}

fn means_some(c: Char) -> Bool { c is '何' | '数' | '數' | '幾' }

fn begins_with_numerator(text: Str) -> Bool {
  var rest = without_minus(text.strip_prefix("分の") else return false)
  rest.next_char() is some(first) and begins_by_itself(first, rest)
}

// 兆 and 京 don't begin a numeral, since they end words such as 東京. A word for "some" does in
// 何百 or 数千万, where the rest alone would be read as an exact number.
inline fn begins_by_itself(first: Char, rest: Str) -> Bool {
  if means_some(first) { return first_symbol(rest) is some(:scale(_)) }

  // These formal digits also end words, as in 北陸十人, so they only count before a formal scale.
  if first is '肆' | '陸' | '漆' | '捌' | '玖' {
    return rest.first_chars(1) is "拾" | "佰" | "陌" | "阡" | "仟" | "萬" | "億" | "兆" | "京"
  }

  // A circle is taken for a bullet, except in the likes of ○千 and ○．五.
  if is_circle(first) {
    return first_symbol(rest) is some(:scale(_)) or begins_with_decimals(rest)
  }

  is_numeral(first) and first is not '兆' | '京'
}

fn begins_with_decimals(text: Str) -> Bool {
  var rest = text
  rest.next_char() is some('点' | '.' | '．' | '・' | '･') and first_symbol(rest) is some(:kanji(_))
}

// Whether a numeral begins with a zero that may belong with the last digit of the plain text before
// it, as in 第一〇回 or A400円. A circle there is only a bullet.
pub fn is_zero_after_digit(plain: Str, numeral: Str) -> Bool {
  claim result == meaning.cuts_before_zero(plain, numeral)

  var start = plain
  last = start.next_back() else return false
  proof meaning.last_char(plain, start.size)
  not is_circle(last)
    and (symbol_of(last), first_symbol(numeral)) is (some(:arabic(_)), some(:arabic(0)))
      | (some(:kanji(_)), some(:kanji(0)))
}

// Returns the size of the space after the numeral that ends at this byte, if its number may go on
// after that, as in 120 百万 and 1億 2000万. Otherwise it's 0. The numeral doesn't take in what
// follows, since that may be an ordinary word, as in 2027 千歳.
pub fn inner_space_size(text: Str, end: Size) -> Size {
  require text.is_boundary(end)

  claim text.is_boundary(end + result)
  claim every size: Int {
    if meaning.goes_on_after_space(text, end, size) { result == size }
  }

  var before = text[..end], rest = text[end..]
  if not (rest.next_char() is some(c) and is_space(c)) { return 0 }

  var beyond = rest
  next = beyond.next_char() else return 0
  last = before.next_back()
  proof if last is not none { meaning.last_char(text[..end], before.size) }
  goes_on = is_hundred_or_more(next)
    or (last is some(scale) and is_hundred_or_more(scale) and is_numeral(next) and begins(rest))
  if goes_on { text.size - end - rest.size } else { 0 }
}

pub spec fn ends_whole(text: [u8], size: Int) -> Bool {
  0 <= size <= text.size
    and not meaning.cuts_numeral(utf8_chars(text[..size]), utf8_chars(text[size..]))
}

// Returns the numeral that the text begins with, if any, and with any sign.
pub fn at_start(text: Str) -> Numeral? {
  claim if result is some(found) { found.size > 0 and text.is_boundary(found.size) }
  claim (result is not none) == begins(text)
  claim if result is some(found) { found.stands_for(text[..found.size]) }
  claim if result is some(found) { ends_whole(text, found.size) }

  if not begins(text) { return none }

  sign = sign_size(text)
  found = unsigned_at_start(text[sign..])
  proof ends_whole_in_longer(text, sign, found.size)
  proof marks_of_signed(text, sign, found.size)
  Numeral { ..found, size: sign + found.size, is_negative: sign > 0 }
}

// The same for a numeral that's joined to the one before it, and so may begin with 兆 or 京.
pub fn joined_at_start(text: Str) -> Numeral? {
  claim if result is some(found) {
    found.size > 0 and text.is_boundary(found.size) and ends_whole(text, found.size)
  }

  claim if meaning.may_be_joined(text) { result is not none }
  claim if at_start(text) is some(found) { result is some(same) and same.size == found.size }

  var rest = text
  if rest.next_char() is some('兆' | '京') { unsigned_at_start(text) } else { at_start(text) }
}

fn unsigned_at_start(text: Str) -> Numeral {
  proved require not text.is_empty()

  claim result.size > 0 and text.is_boundary(result.size)
  claim respells(result.standard, text[..result.size])
  claim ends_whole(text, result.size)

  var rest = text, size = 0, standard = "", previous: Symbol? = none
  var last_kanji = List<Digit>()  // The last run of digits, if it's in kanji.
  var is_mixed = false  // A zero was in the other script, so any digit may be part of the number.
  var is_in_doubt = false
  while rest.next_char() is some(c) {
    invariant text.is_boundary(size) and rest == text[size..]
    invariant size == text.size - rest.size and respells(standard, text[..size])
    invariant if utf8_chars(text[..size]).last() is some(last) { is_kind_of(previous, last) }

    spec before = standard
    proof meaning.takes_one_char(text, size, Int(c), rest)
    proof symbol_is_right(c)

    symbol = symbol_of(c)

    // The digits of one number are in one script, so 唯一3人 has a 3 and not a 13. But the zero of
    // 2〇27年 is a slip or a blank.
    if are_two_scripts(previous, symbol) and not is_mixed {
      if symbol is not some(:arabic(0) | :kanji(0)) { break }
      is_mixed = true
    }

    match symbol {
      some(:arabic(digit)) => {
        standard.add_int(digit)
        last_kanji.clear()
      }
      some(:kanji(digit)) => {
        standard.add_int(digit)
        if previous is some(:scale(_)) { last_kanji.clear() }
        last_kanji.push(digit)
      }
      some(:scale(spelling)) => standard.add(spelling)
      none if size == 0 => standard.add(Role.stray.spelling)  // The 数 of 数十, or the 陸 of 陸拾.
      none => {
        spec beyond = rest
        role = take_role(previous, is_mixed, c, edit rest) else break
        proof if rest != beyond {
          meaning.takes_one_char(text, text.size - beyond.size, utf8_point(beyond, 0), rest)
        }

        standard.add(role.spelling)
        if role is :doubtful { is_in_doubt = true }
      }
    }

    // What was just added means the same as c.
    spec added = standard.bytes[before.size..]
    prove standard == before + added
    proof digits_are_written()
    proof respells_more(before, added, text[..size], text[..text.size - rest.size], Int(c))

    previous = symbol
    size = text.size - rest.size
  }

  if is_mixed or counts_up(last_kanji, standard) or has_blank(text[..size]) { is_in_doubt = true }
  begins_with_digit = first_symbol(text) is some(:arabic(_) | :kanji(_))
  Numeral { size, is_negative: false, standard, is_in_doubt, begins_with_digit }
}

fn are_two_scripts(first: Symbol?, second: Symbol?) -> Bool {
  (first, second) is (some(:arabic(_)), some(:kanji(_))) | (some(:kanji(_)), some(:arabic(_)))
}

// 二三人 and 五六百円 may mean "two or three" and "five or six hundred".
fn counts_up(last_kanji: [Digit], standard: Str) -> Bool {
  last_kanji is [low, high] and low > 0 and high == low + 1 and not standard.has('.')
}

// Tells the blanks in 〇〇円, 一億〇万円 and 〇〇．〇% from the zeros in 〇円, 〇点五 and 百〇五.
fn has_blank(numeral: Str) -> Bool {
  // A first circle may be a bullet, or the end of a longer blank.
  if numeral.first_chars(1).char_list().any(is_circle) { return true }

  // Since the start or the last scale, there have been this many 〇, and perhaps something else.
  var zeros = 0, has_more = false
  for c in numeral.chars {
    match symbol_of(c) {
      some(:kanji(0)) => zeros += 1
      some(:scale(_)) => {
        if zeros > 0 and not has_more { return true }
        zeros = 0
        has_more = false
      }
      none if zeros > 1 and not has_more => return true
      else => has_more = true
    }
  }

  zeros > 0 and not has_more and numeral.char_count() > 1
}
