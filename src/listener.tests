// Hears a number in kana, as a listener would. It shares nothing with the code that speaks.

const digits: List<(Text, Int)> = [
  ("いち", 1),
  ("いっ", 1),
  ("に", 2),
  ("さん", 3),
  ("よん", 4),
  ("ご", 5),
  ("ろく", 6),
  ("ろっ", 6),
  ("なな", 7),
  ("はち", 8),
  ("はっ", 8),
  ("きゅう", 9),
  ("ぜろ", 0),
  ("れい", 0),
]

const places: List<(Text, Int)> = [
  ("じゅう", 10),
  ("じゅっ", 10),
  ("じっ", 10),
  ("ひゃく", 100),
  ("ひゃっ", 100),
  ("びゃく", 100),
  ("びゃっ", 100),
  ("ぴゃく", 100),
  ("ぴゃっ", 100),
  ("せん", 1000),
  ("ぜん", 1000),
]

const units: List<(Text, Int)> = [
  ("まん", 1_0000),
  ("おく", 1_0000_0000),
  ("ちょう", 1_0000_0000_0000),
  ("けい", 1_0000_0000_0000_0000),
]

fn hear_word(edit rest: Str, words: [(Text, Int)]) -> Int? {
  for (word, value) in words {
    rest = rest.strip_prefix(word) else continue
    return value
  }

  none
}

// Returns the number that the kana begins with, and the kana that's left.
pub fn hear(kana: Str) -> (i128, Text) {
  var rest = kana, total: i128 = 0, group = 0
  loop {
    digit = hear_word(edit rest, digits)
    place = hear_word(edit rest, places)
    if digit is none and place is none { return (total + group, rest) }
    group += (digit else 1) * (place else 1)
    if hear_word(edit rest, units) is some(unit) {
      total += i128(group) * unit
      group = 0
    }
  }
}

// Returns the digits of the point that the kana begins with, if any, and the kana that's left.
pub fn hear_decimals(kana: Str) -> (List<Int>, Text) {
  var rest = kana.strip_prefix("てん") else return ([], kana)
  var decimals = List<Int>()
  while hear_word(edit rest, digits) is some(digit) { decimals.push(digit) }
  (decimals, rest)
}
