// The marks that join two numbers, and what the numbers are worth together.

import ./number { Number }
import ./numeral { Numeral }
import ./value { Flaw }

const links = ["〜", "～", "~"]

// Returns the mark that the text begins with, if a numeral follows it.
pub fn at_start(text: Str) -> Str? {
  for mark in links {
    if text.strip_prefix(mark) is some(rest) and numeral.begins(rest) { return text[..mark.size] }
  }

  none
}

// Two numerals with a mark between them.
pub data Pair { first: Numeral, mark: Str, second: Numeral }

pub fn pair_at_start(text: Str) -> Pair? {
  first = try numeral.at_start(text)
  mark = try at_start(text[first.size..])
  second = try numeral.at_start(text[first.size + mark.size..])
  Pair { first, mark, second }
}

pub fn Pair.size(self) -> Int { @first.size + @mark.size + @second.size }

pub fn Pair.range_ends(self) -> (Number, Number) fails Flaw {
  (some(first), some(second)) = (value_of(@first), value_of(@second)) else fail Flaw.too_large
  (first, second)
}

// Returns none for a number that's too large, since it comes first if the pair is also unclear.
fn value_of(found: Numeral) -> Number? fails Flaw {
  found.value() catch flaw {
    if flaw is :unclear { fail flaw }
    return none
  }
}
