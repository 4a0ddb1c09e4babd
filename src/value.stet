// Works out a numeral's value from its standard spelling, which has only ASCII digits, commas, a
// point and the kanji 十百千万億兆京. Any other character makes it unclear.

import ./number { Digit, Number, Place, Unit, Whole, first_unnamed }

pub type Flaw = unclear | too_large

// A kanji that multiplies the number before it.
data Scale { kanji: Str, value: Int }

const ascii_digits = ascii_set("0123456789")

const units = [
  Scale { kanji: "京", value: Unit.kei.value },
  Scale { kanji: "兆", value: Unit.cho.value },
  Scale { kanji: "億", value: Unit.oku.value },
  Scale { kanji: "万", value: Unit.man.value },
]

const places = [
  Scale { kanji: "千", value: Place.thousands.value },
  Scale { kanji: "百", value: Place.hundreds.value },
  Scale { kanji: "十", value: Place.tens.value },
]

// A scale after the decimals moves the point, so 1.25万 is the same number as 12500.
pub fn parse(text: Str) -> Number {
  (before, after) = text.cut('.')
  fraction = after else return Number { whole: parse_whole(text) }
  scale = fraction.trim_start_chars(ascii_digits)
  if scale.size == fraction.size { fail Flaw.unclear }

  var whole = parse_whole(before + scale), weight = weight_of(scale)
  var decimals = List<Digit>()
  for byte in fraction.bytes {
    digit = byte.to_digit(10) else break
    if weight == 1 {
      decimals.push(digit)
    } else {
      weight /= 10
      whole = Whole.of(whole + weight * digit) else fail Flaw.too_large
    }
  }

  Number { whole, decimals }
}

// Decimals can be followed by a place, a unit, both as in 千万, or neither.
fn weight_of(text: Str) -> i128 {
  var rest = text
  place = take_scale(edit rest, places)
  unit = take_scale(edit rest, units)
  if not rest.is_empty() { fail Flaw.unclear }
  i128(place) * unit
}

fn take_scale(edit rest: Str, scales: [Scale]) -> Int {
  for scale in scales {
    rest = rest.strip_prefix(scale.kanji) else continue
    return scale.value
  }

  1
}

// Reads 12500, 12,500, 1万2500 or 1万2千5百.
fn parse_whole(text: Str) -> Whole { add_up(text, units, (part, _) => parse_group(part)) }

fn parse_group(text: Str) -> Whole { add_up(text, places, parse_count) }

// Reads the digits before a place, or after the last one. Accounts write 120百万 and 1,500千, but
// nobody counts more than nine tens, and 20十 is more likely a slip for 2010.
fn parse_count(text: Str, scale: Int) -> Whole {
  if text.is_empty() { return 1 }
  if scale == 10 and text.size > 1 { fail Flaw.unclear }
  parse_digits(text)
}

// Adds up the part before each scale, times that scale, and then the part that's left. Each term
// has to be smaller than the scale before it, so 1万20000 and 百千 aren't numbers.
fn add_up(text: Str, scales: [Scale], parse_part: fn(Str, Int) -> Whole fails Flaw) -> Whole {
  if text.is_empty() { fail Flaw.unclear }

  var rest = text, total: Whole = 0, ceiling: Int? = none
  for scale in scales {
    (part, after) = rest.cut_text(scale.kanji)
    rest = after else continue
    total = add_term(total, parse_part(part, scale.value), scale.value, ceiling)
    ceiling = scale.value
  }

  if rest.is_empty() { total } else { add_term(total, parse_part(rest, 1), 1, ceiling) }
}

fn add_term(total: Whole, count: Whole, scale: Int, ceiling: Int?) -> Whole {
  term = count.checked_mul(scale) else fail Flaw.too_large
  if ceiling is some(limit) and term >= limit { fail Flaw.unclear }
  Whole.of(total.checked_add(term) else fail Flaw.too_large) else fail Flaw.too_large
}

fn parse_digits(text: Str) -> Whole {
  if not has_sound_commas(text) { fail Flaw.unclear }

  var whole: Whole = 0
  for byte in text.bytes {
    if byte == ',' { continue }
    digit = byte.to_digit(10) else fail Flaw.unclear
    whole = Whole.of(whole * 10 + digit) else fail Flaw.too_large
  }

  whole
}

// Commas have to mark off thousands. Otherwise 1,2 might be a list, or 1.2 written the French way.
fn has_sound_commas(text: Str) -> Bool {
  (first, after) = text.cut(',')
  rest = after else return true
  1 <= first.size <= 3
    and not first.starts_with("0")
    and rest.split(',').all(part => part.size == 3)
}
