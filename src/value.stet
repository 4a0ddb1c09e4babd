// Works out a numeral's value from its standard spelling, which has only ASCII digits, commas, a
// point and the kanji 十百千万億兆京. Any other character makes it unclear.

part lemmas/value

import ./meaning {
  digits_worth, is_below, is_sum, is_whole, marks, product, spells_unsigned, worth,
}
import ./number { Digit, Number, Place, Unit, Whole, first_unnamed }

pub type Flaw = unclear | too_large

// A kanji that multiplies the number before it.
data Scale { kanji: Str, value: Int }

// What a 1 before the point is worth. That's at most 千京.
type Weight = i128 where 1 <= it < first_unnamed

const ascii_digits = ascii_set("0123456789")

const units = [
  Scale { kanji: "京", value: Unit.kei.value },
  Scale { kanji: "兆", value: Unit.cho.value },
  Scale { kanji: "億", value: Unit.oku.value },
  Scale { kanji: "万", value: Unit.man.value },
]

const places = [
  Scale { kanji: "千", value: Place.thousands.value },
  Scale { kanji: "百", value: Place.hundreds.value },
  Scale { kanji: "十", value: Place.tens.value },
]

// A scale after the decimals moves the point, so 1.25万 is the same number as 12500.
pub fn parse(text: Str) -> Number {
  claim if succeeds {
    spells_unsigned(marks(text), result) and not result.is_negative
  }

  (before, after) = text.cut('.')
  fraction = after else return Number { whole: parse_whole(text) }
  scale = fraction.trim_start_chars(ascii_digits)
  if scale.size == fraction.size { fail Flaw.unclear }

  digits = fraction[..fraction.size - scale.size]
  proof marks_of_decimal(before, digits, scale)
  number = with_fraction(parse_whole(before + scale), digits, weight_of(scale))
  proof meaning.spells_decimal(marks(before), marks(digits), marks(scale), number)
  number
}

// Adds on a fraction of the weight, given as the digits after its point.
fn with_fraction(start: Whole, digits: Str, full_weight: Weight) -> Number {
  proved require every byte in digits.bytes { byte.is_digit() }
  spec fraction = meaning.ascii_digit_marks(digits)

  claim if succeeds { is_sum(result, start, fraction, full_weight) }

  var whole = start, weight: i128 = full_weight, decimals = List<Digit>()
  for at, byte in digits.bytes {
    spec moved = at - decimals.size

    invariant 0 <= moved <= at
      and 0 <= weight <= full_weight
      and (decimals.is_empty() or weight <= 1)
    invariant every place, digit in decimals { fraction[moved + place] == :digit(digit) }
    invariant every number: Number {
      is_sum(number, start, fraction, full_weight)
        == is_sum(number, whole, fraction[moved..], weight)
    }

    digit = byte.to_digit(10) else panic("only digits are passed in")
    if weight <= 1 {
      decimals.push(digit)
    } else {
      weight /= 10
      whole = Whole.of(whole + weight * digit) else fail Flaw.too_large
    }
  }

  Number { whole, decimals }
}

// Decimals can be followed by a place, a unit, both as in 千万, or neither.
fn weight_of(text: Str) -> Weight {
  claim if succeeds {
    meaning.are_scales(marks(text)) and result == product(marks(text))
  }

  var rest = text
  place = take_scale(edit rest, places)
  unit = take_scale(edit rest, units)
  if not rest.is_empty() { fail Flaw.unclear }
  i128(place) * unit
}

fn take_scale(edit rest: Str, scales: [Scale]) -> Int {
  proved require is_largest_first(scales)

  claim 1 <= result <= scales[0].value
  claim marks(old rest) == if result == 1 { marks(rest) } else { [:scale(result)] + marks(rest) }

  for scale in scales {
    rest = rest.strip_prefix(scale.kanji) else continue
    proof meaning.marks_join(scale.kanji, rest)
    return scale.value
  }

  1
}

// Reads 12500, 12,500, 1万2500 or 1万2千5百.
fn parse_whole(text: Str) -> Whole {
  claim if succeeds { is_whole(marks(text)) and result == worth(marks(text)) }

  add_up(text, units, (part, _) => parse_group(part))
}

fn parse_group(text: Str) -> Whole {
  claim if succeeds { is_count(text, result, 1_0000) }

  add_up(text, places, parse_count)
}

// The text is this count of a scale, and holds no scale from the limit up. No text at all counts
// one, as in 百.
spec fn is_count(text: [u8], count: Int, limit: Int) -> Bool {
  is_below(marks(text), limit)
    and (marks(text).size == 0) == (text.size == 0)
    and count == if text.size == 0 { 1 } else { worth(marks(text)) }
}

// Reads the digits before a place, or after the last one. Accounts write 120百万 and 1,500千, but
// nobody counts more than nine tens, and 20十 is more likely a slip for 2010.
fn parse_count(text: Str, scale: Int) -> Whole {
  claim if succeeds { is_count(text, result, 10) }

  if text.is_empty() { return 1 }
  if scale == 10 and text.size > 1 { fail Flaw.unclear }
  parse_digits(text)
}

// Adds up the part before each scale, times that scale, and then the part that's left. Each term
// has to be smaller than the scale before it, so 1万20000 and 百千 aren't numbers.
fn add_up(text: Str, scales: [Scale], parse_part: fn(Str, Int) -> Whole fails Flaw) -> Whole {
  proved require is_largest_first(scales)
  proved require every part: Text, scale: Int {
    if parse_part(part, scale) returns count {
      is_count(part, count, scales[scales.size - 1].value)
    }
  }

  claim if succeeds { is_count(text, result, scales[0].value + 1) }

  if text.is_empty() { fail Flaw.unclear }

  var rest = text, total: Whole = 0, ceiling: Int? = none
  for at, scale in scales {
    invariant rest.size > 0 or marks(text).size > 0
    invariant marks(rest).size <= marks(text).size
    invariant if is_below(
      marks(rest),
      if at == 0 { scales[0].value + 1 } else { scales[at - 1].value },
    ) {
      is_below(marks(text), scales[0].value + 1)
        and worth(marks(text)) == total + worth(marks(rest))
    }

    (part, after) = rest.cut_text(scale.kanji)
    spec whole = rest
    rest = after else continue
    proof cut_at_scale(whole, part, scale, rest)
    total = add_term(total, parse_part(part, scale.value), scale.value, ceiling)
    ceiling = scale.value
  }

  if rest.is_empty() { total } else { add_term(total, parse_part(rest, 1), 1, ceiling) }
}

spec fn is_largest_first(scales: [Scale]) -> Bool {
  scales.size > 0
    and (every scale in scales {
      scale.value > 1 and marks(scale.kanji) == [:scale(scale.value)]
    })
    and every at in 0..scales.size {
      every later in at + 1..scales.size { scales[later].value < scales[at].value }
    }
}

fn add_term(total: Whole, count: Whole, scale: Int, ceiling: Int?) -> Whole {
  term = count.checked_mul(scale) else fail Flaw.too_large
  if ceiling is some(limit) and term >= limit { fail Flaw.unclear }
  Whole.of(total.checked_add(term) else fail Flaw.too_large) else fail Flaw.too_large
}

fn parse_digits(text: Str) -> Whole {
  claim if succeeds and text.size > 0 { is_count(text, result, 10) }

  if not has_sound_commas(text) { fail Flaw.unclear }

  var whole: Whole = 0
  for at, byte in text.bytes {
    spec done = text.bytes[..at]

    invariant is_utf8(done) and whole == digits_worth(marks(done))
    invariant every mark in marks(done) { mark is :digit(_) }
    invariant at == 0 or marks(done).size > 0

    proof if byte < 128 { meaning.marks_push(done, byte) }
    if byte == ',' { continue }
    digit = byte.to_digit(10) else fail Flaw.unclear
    whole = Whole.of(whole * 10 + digit) else fail Flaw.too_large
  }

  proof meaning.worth_of_digits(marks(text))
  whole
}

// Commas have to mark off thousands. Otherwise 1,2 might be a list, or 1.2 written the French way.
fn has_sound_commas(text: Str) -> Bool {
  claim if result { text.get(0) != ',' }

  (first, after) = text.cut(',')
  rest = after else return true
  1 <= first.size <= 3
    and not first.starts_with("0")
    and rest.split(',').all(part => part.size == 3)
}
