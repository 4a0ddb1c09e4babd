// What two joined numerals are worth together, as a range or a fraction.

import ./joiner
import ./meaning { marks, spells }
import ./number { Number }
import ./numeral { Numeral }
import ./value { Flaw }

// Two numerals with a joiner between them.
pub data Pair { first: Numeral, mark: Str, second: Numeral }

pub fn pair_at_start(text: Str) -> Pair? {
  claim if result is some(pair) { pair.is_start_of(text) }

  first = try numeral.at_start(text)
  mark = try joiner.at_start(text[first.size..])
  second = try numeral.at_start(text[first.size + mark.size..])
  Pair { first, mark, second }
}

pub fn Pair.size(self) -> Int { @first.size + @mark.size + @second.size }

pub spec fn Pair.is_start_of(self, text: Str) -> Bool {
  second_at = @first.size + @mark.size
  text.is_boundary(@first.size)
    and text.is_boundary(second_at)
    and text.is_boundary(second_at + @second.size)
    and @first.stands_for(text[..@first.size])
    and text.bytes[@first.size..second_at] == @mark
    and (meaning.is_range_mark(@mark) or @mark == "分の")
    and @second.stands_for(text.bytes[second_at..second_at + @second.size])
}

// Each numeral as it's written in the text that the pair begins.
pub fn Pair.first_in(self, text: Str) -> Str {
  proved require @is_start_of(text)

  text[..@first.size]
}

pub fn Pair.second_in(self, text: Str) -> Str {
  proved require @is_start_of(text)

  text[@first.size + @mark.size..@size()]
}

pub fn Pair.range_ends(self) -> (Number, Number) fails Flaw {
  claim if succeeds {
    every written: Text {
      if @first.stands_for(written) { starts_range(written, result.0, result.1) }
    }
  }

  claim if succeeds {
    every written: Text {
      if @second.stands_for(written) { spells(marks(written), result.1) }
    }
  }

  (first, second) = (value_of(@first), value_of(@second))

  // With a sign, the first end may well be the further from zero, so its size rules nothing out.
  has_sign = @first.is_negative or @second.is_negative

  // 二〜三十人 may start at two people or at twenty, and -5〜-3千円 at -5 or -5000. But 十 is only
  // shared by digits that count up, so -五〜二十度 is clear.
  if @first.has_only_digits() and @second.digits_before_place() is some((digits, place)) {
    if is_smaller(first, value_of(digits)) or (has_sign and place != "十") { fail Flaw.unclear }
  }

  (some(from), some(to)) = (first, second) else fail Flaw.too_large

  // 400〜600万円 starts at 400万, but 5000〜1万円 at 5000.
  if @first.largest_unit() is none and @second.largest_unit() is some(unit) {
    if value_of(@first.with_unit(unit)) is some(borrowed) and is_smaller(borrowed, to) {
      return (borrowed, to)
    }

    if has_sign { fail Flaw.unclear }  // -5〜3万円 looks just like -5000〜1万円.
  }

  (from, to)
}

// A range starts at the number that's written, or at that many of a unit if that's not past its
// end.
pub spec fn starts_range(written: [u8], from: Number, to: Number) -> Bool {
  spells(marks(written), from) or any unit: Text {
    meaning.is_unit(unit) and spells(marks(written + unit), from) and from.whole <= to.whole
  }
}

// Returns the denominator and the numerator. In 2分の3本, the 2分 is more likely minutes.
pub fn Pair.fraction_terms(self) -> (Number, Number) fails Flaw {
  claim if succeeds {
    result.0.decimals.is_empty()
      and result.1.decimals.is_empty()
      and result.1.whole < result.0.whole
  }

  claim if succeeds {
    every written: Text {
      if @first.stands_for(written) { spells(marks(written), result.0) }
    }
  }

  claim if succeeds {
    every written: Text {
      if @second.stands_for(written) { spells(marks(written), result.1) }
    }
  }

  (first, second) = (value_of(@first), value_of(@second))
  if has_decimals(first) or has_decimals(second) { fail Flaw.unclear }
  if first is not none and not is_smaller(second, first) { fail Flaw.unclear }

  (some(denominator), some(numerator)) = (first, second) else fail Flaw.too_large
  (denominator, numerator)
}

fn has_decimals(number: Number?) -> Bool { number is some(known) and not known.decimals.is_empty() }

// Returns none for a number that's too large, since it comes first if the pair is also unclear.
fn value_of(found: Numeral) -> Number? fails Flaw {
  found.value() catch flaw {
    if flaw is :unclear { fail flaw }
    return none
  }
}

// None is a number that's too large. 1.5, 1.50 and -1.5 are the same size.
fn is_smaller(first: Number?, second: Number?) -> Bool {
  low = first else return false
  high = second else return true
  if low.whole != high.whole { return low.whole < high.whole }

  for at in 0..max(low.decimals.size, high.decimals.size) {
    (lower, higher) = (low.decimals.get(at) else 0, high.decimals.get(at) else 0)
    if lower != higher { return lower < higher }
  }

  false
}
