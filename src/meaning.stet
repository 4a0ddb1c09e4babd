// What a written numeral means. Only claims use this, and it shares nothing with the code
// that they judge.

part lemmas/meaning

import ./number { Number }

// The digit that a code point stands for. The escapes here are radicals that look like numerals.
pub spec fn digit_of(c: Int) -> Int? {
  match c {
    '0'..='9' => c - '0'
    '０'..='９' => c - '０'
    '〇' | '零' | '○' | '◯' => 0
    '一' | '壱' | '壹' | '弌' | '\u{2f00}' => 1
    '二' | '弐' | '貳' | '貮' | '弍' | '\u{2f06}' => 2
    '三' | '参' | '參' | '弎' => 3
    '四' => 4
    '五' | '伍' => 5
    '六' => 6
    '七' => 7
    '八' | '\u{2f0b}' => 8
    '九' => 9
    else => none
  }
}

// The place or the unit that a code point stands for, or ends with.
pub spec fn scale_of(c: Int) -> Int? {
  match c {
    '十' | '拾' | '\u{2f17}' | '廿' | '卅' | '丗' | '卌' => 10
    '百' | '佰' | '陌' => 100
    '千' | '阡' | '仟' => 1000
    '万' | '萬' => 1_0000
    '億' => 1_0000_0000
    '兆' => 1_0000_0000_0000
    '京' => 1_0000_0000_0000_0000
    '垓' => 1_0000_0000_0000_0000 * 1_0000
    else => none
  }
}

pub spec fn is_numeral(c: Int) -> Bool { digit_of(c) is not none or scale_of(c) is not none }

// Whether there's a numeral at this byte. 兆, 京 and a circle only count when they follow one.
pub spec fn has_numeral_at(text: [u8], at: Int) -> Bool {
  0 <= at < text.size
    and utf8_whole(text, at)
    and is_numeral(utf8_point(text, at))
    and utf8_point(text, at) is not '兆' | '京' | '○' | '◯'
}

pub spec fn is_minus(c: Int) -> Bool { c is '-' | '−' | '－' }

// The size of the minus sign or the hyphen at this byte, or 0 if there's none.
pub spec fn minus_size(text: [u8], at: Int) -> Int {
  if 0 <= at < text.size and utf8_whole(text, at) and is_minus(utf8_point(text, at)) {
    utf8_width(text[at])
  } else {
    0
  }
}

// Whether the text is one that a hyphen may follow, as it may follow the counter before it.
pub spec fn is_tail(text: [u8]) -> Bool {
  chars = utf8_chars(text)
  (chars.size == 1 and chars[0] is '半' | '目' | '生' | '児' | '頃')
    or (chars.size > 2
      and chars[0] is '(' | '（'
      and chars[chars.size - 1] is ')' | '）'
      and every at in 1..chars.size - 1 { is_in_weekday(chars[at]) })
}

pub spec fn is_in_weekday(c: Int) -> Bool {
  c is '月' | '火' | '水' | '木' | '金' | '土' | '日' | '曜' | '祝' | '・'
}

// Whether there's a numeral at this byte, or a minus sign and then one.
pub spec fn has_number_at(text: [u8], at: Int) -> Bool {
  has_numeral_at(text, at + minus_size(text, at))
}

// Whether a numeral that ended between these code points would be cut short. Digits of the two
// scripts are separate numbers unless the second is a zero. This leaves out 点, and 、 in kanji.
pub spec fn cuts_numeral(before: [Int], after: [Int]) -> Bool {
  opaque

  last = before.last() else return false
  next = after.first() else return false
  if is_numeral(next) {
    return is_numeral(last) and (digit_of(next) == 0 or not are_two_scripts(last, next))
  }

  beyond = after.get(1) else return false
  is_inner_mark(last, next, beyond) or may_mark_thousands(last, next, after[1..])
}

// Whether the mark, or a comma and its space, is typed for a comma in a place where one could
// stand.
pub spec fn may_mark_thousands(last: Int, mark: Int, after: [Int]) -> Bool {
  is_arabic(last)
    and if mark is ',' | '，' {
      after.first() is some(next) and is_narrow_space(next) and begins_with_three_arabic(after[1..])
    } else {
      (is_narrow_space(mark) or mark is '、' | '､' | '_' | '\'' | '’')
        and begins_with_three_arabic(after)
    }
}

pub spec fn is_narrow_space(c: Int) -> Bool { c is ' ' | '\u{a0}' | '\u{2009}' | '\u{202f}' }

// Whether a number that ends at this byte may go on after one space of this size.
pub spec fn goes_on_after_space(text: [u8], end: Int, size: Int) -> Bool {
  0 <= end < end + size < text.size
    and utf8_whole(text, end)
    and size == utf8_width(text[end])
    and (is_narrow_space(utf8_point(text, end)) or utf8_point(text, end) == '\u{3000}')
    and utf8_whole(text, end + size)
    and (is_hundred_or_more(utf8_point(text, end + size))
      or (utf8_chars(text[..end]).last() is some(last)
        and is_hundred_or_more(last)
        and has_numeral_at(text, end + size)))
}

pub spec fn is_hundred_or_more(c: Int) -> Bool { scale_of(c) is some(scale) and scale >= 100 }

pub spec fn begins_with_three_arabic(text: [Int]) -> Bool {
  (every at in 0..3 { has_arabic_at(text, at) }) and not has_arabic_at(text, 3)
}

pub spec fn has_arabic_at(text: [Int], at: Int) -> Bool { text.get(at) is some(c) and is_arabic(c) }

// Whether these two texts meet inside a run of Arabic digits.
pub spec fn cuts_digits(before: [u8], after: [u8]) -> Bool {
  utf8_chars(before).last() is some(last)
    and utf8_chars(after).first() is some(next)
    and is_arabic(last)
    and is_arabic(next)
}

// Whether these two texts meet between a digit and a zero of its script. A circle at the end of the
// first is a bullet.
pub spec fn cuts_before_zero(before: [u8], after: [u8]) -> Bool {
  utf8_chars(before).last() is some(last)
    and utf8_chars(after).first() is some(next)
    and digit_of(last) is not none
    and last is not '○' | '◯'
    and digit_of(next) == 0
    and not are_two_scripts(last, next)
}

// Whether a mark holds the code points on each side of it together.
pub spec fn is_inner_mark(last: Int, mark: Int, next: Int) -> Bool {
  is_numeral(last) and not are_two_scripts(last, next) and match mark {
    '/' | '\u{ff0f}' | '\u{2044}' | '\u{2215}' | ':' | '：' => is_numeral(next)
    '.' | '．' | '・' | '･' => digit_of(next) is not none
    ',' | '，' => is_arabic(last) and is_arabic(next)
    else => false
  }
}

pub spec fn is_range_mark(mark: [u8]) -> Bool { mark == "〜" or mark == "～" or mark == "~" }

// Whether the text begins with a mark of this size that makes a range or a fraction.
pub spec fn begins_with_joiner(text: [u8], size: Int) -> Bool {
  0 <= size <= text.size and (is_range_mark(text[..size]) or text[..size] == "分の")
}

// Whether a mark or a space of this size joins the number that ends at this byte to what follows.
pub spec fn is_joined(text: [u8], end: Int, size: Int) -> Bool {
  0 <= end <= text.size
    and ((begins_with_joiner(text[end..], size) and has_number_at(text[end..], size))
      or goes_on_after_space(text, end, size))
}

// Whether the text begins as the part after such a mark or space does.
pub spec fn may_be_joined(text: [u8]) -> Bool {
  has_number_at(text, 0)
    or (text.size > 0 and utf8_whole(text, 0) and is_hundred_or_more(utf8_point(text, 0)))
}

pub spec fn is_unit(text: [u8]) -> Bool {
  text == "万" or text == "億" or text == "兆" or text == "京"
}

pub spec fn are_two_scripts(first: Int, second: Int) -> Bool {
  (is_arabic(first) and is_kanji_digit(second)) or (is_kanji_digit(first) and is_arabic(second))
}

pub spec fn is_arabic(c: Int) -> Bool { c is '0'..='9' | '０'..='９' }

pub spec fn is_kanji_digit(c: Int) -> Bool { digit_of(c) is not none and not is_arabic(c) }

// A `scale` is a place or a unit, with its value. No number has an `other` in it.
pub spec type Mark = digit(Int) | scale(Int) | point | minus | other

// What a text's characters stand for inside a numeral, whichever script they're in.
pub spec fn marks(text: [u8]) -> [Mark] {
  opaque

  utf8_chars(text).flat_map(marks_of)
}

pub spec fn marks_of(c: Int) -> [Mark] {
  if digit_of(c) is some(digit) { return [:digit(digit)] }
  match c {
    '廿' => [:digit(2), :scale(10)]
    '卅' | '丗' => [:digit(3), :scale(10)]
    '卌' => [:digit(4), :scale(10)]
    '.' | '．' | '点' => [:point]
    '-' | '−' | '－' => [:minus]
    ',' | '，' | '、' | '､' => []
    else => if scale_of(c) is some(scale) { [:scale(scale)] } else { [:other] }
  }
}

// The numeral is a spelling of this very number, with nothing left over. It has a minus sign just
// if the number is negative.
pub spec fn spells(numeral: [Mark], number: Number) -> Bool {
  opaque

  if not number.is_negative { return spells_unsigned(numeral, number) }
  numeral.first() is some(:minus)
    and spells_unsigned(numeral[1..], Number { ..number, is_negative: false })
}

// A point counts in the scales that follow the decimals, so 1兆2.5億 is 1兆2億 and five tenths of
// 1億.
pub spec fn spells_unsigned(numeral: [Mark], number: Number) -> Bool {
  opaque

  point = numeral.find(:point)
    else return is_whole(numeral) and number.whole == worth(numeral) and number.decimals.is_empty()

  after = numeral[point + 1..]
  end = after.find_where(mark => mark is not :digit(_)) else after.size
  whole = numeral[..point] + after[end..]
  is_whole(whole)
    and are_scales(after[end..])
    and is_sum(number, worth(whole), after[..end], product(after[end..]))
}

// The number is `whole` plus this fraction of `weight`. Each digit is worth a tenth of the one
// before it, and those that are worth less than one are the number's decimals.
pub spec fn is_sum(number: Number, whole: Int, fraction: [Mark], weight: Int) -> Bool {
  decreases fraction.size

  if weight > 1 and fraction.first() is some(:digit(digit)) {
    return is_sum(number, whole + digit * (weight / 10), fraction[1..], weight / 10)
  }

  number.whole == whole
    and number.decimals.size == fraction.size
    and every at, digit in number.decimals { fraction[at] == :digit(digit) }
}

pub spec fn product(scales: [Mark]) -> Int {
  some(:scale(first)) = scales.first() else return 1
  first * product(scales[1..])
}

pub spec fn are_scales(scales: [Mark]) -> Bool {
  every mark in scales { mark is :scale(_) }
}

// The value of a whole number. Its largest scale multiplies what's before it, and what's after it
// is added on.
pub spec fn worth(whole: [Mark]) -> Int {
  opaque

  decreases whole.size

  scale = largest_scale(whole)
  at = whole.find(:scale(scale)) else return digits_worth(whole)
  count = if at == 0 { 1 } else { worth(whole[..at]) }
  count * scale + worth(whole[at + 1..])
}

spec fn largest_scale(whole: [Mark]) -> Int {
  claim every mark in whole {
    if mark is :scale(scale) { scale <= result }
  }

  claim result == 1 or whole.has(:scale(result))

  last = whole.last() else return 1
  max(largest_scale(whole[..whole.size - 1]), if last is :scale(scale) { scale } else { 1 })
}

pub spec fn digits_worth(digits: [Mark]) -> Int {
  some(:digit(last)) = digits.last() else return 0
  digits_worth(digits[..digits.size - 1]) * 10 + last
}

// There are only digits, and scales that are smaller than the limit.
pub spec fn is_below(whole: [Mark], limit: Int) -> Bool {
  every mark in whole {
    mark is :digit(_) or (mark is :scale(scale) and scale < limit)
  }
}

pub spec fn is_whole(whole: [Mark]) -> Bool {
  every mark in whole { mark is :digit(_) | :scale(_) }
}
