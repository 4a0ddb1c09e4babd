// Writes a number in each way that people do. It shares nothing with the code that reads them.

import ./number { Digit }

fn in_script(digits: Str, script: Str) -> Text {
  var written = ""
  for byte in digits.bytes {
    written.push_char(if byte.to_digit(10) is some(n) { script.char_list()[n] } else { Char(byte) })
  }

  written
}

fn kanji_digits(digits: Str) -> Text { in_script(digits, "〇一二三四五六七八九") }

fn wide_digits(digits: Str) -> Text { in_script(digits, "０１２３４５６７８９") }

// Writes each group of four digits that isn't zero, followed by its unit.
fn by_groups(whole: i128, write: fn(Int) -> Text) -> Text {
  if whole == 0 { return kanji_digits("0") }

  var written = "", left = whole
  for unit in ["", "万", "億", "兆", "京"] {
    if left % 10_000 > 0 { written = write(Int(left % 10_000)) + unit + written }
    left /= 10_000
  }

  written
}

fn by_places(group: Int, script: Str, places: [Str], writes_one: Bool) -> Text {
  var written = "", left = group
  for place in places {
    digit = left % 10
    if digit == 1 and not writes_one and not place.is_empty() {
      written = place + written
    } else if digit > 0 {
      written = in_script("{digit}", script) + place + written
    }

    left /= 10
  }

  written
}

pub fn spellings(whole: i128) -> List<Text> {
  digits = "{whole}"
  var all: List<Text> = [
    digits,
    digits.with_commas(),
    wide_digits(digits.with_commas()).replace(",", "，"),
    by_groups(whole, group => "{group}"),
    by_groups(whole, group => "{group}".with_commas()),
    by_groups(whole, group => by_places(group, "0123456789", ["", "十", "百", "千"], true)),
    by_groups(
      whole,
      group => by_places(group, "〇一二三四五六七八九", ["", "十", "百", "千"], false),
    ),
    by_groups(
      whole,
      group => by_places(group, "零壱弐参四伍六七八九", ["", "拾", "佰", "阡"], true),
    ),
  ]

  // Written digit by digit, these could mean "one or two" and so on.
  if not [12, 23, 34, 45, 56, 67, 78, 89].any(pair => i128(pair) == whole) {
    all.push(kanji_digits(digits))
    all.push(kanji_digits(digits.with_commas()).replace(",", "、"))
  }

  all
}

// Writes the decimals after each spelling of the whole part, in the script that it ends in.
pub fn decimal_spellings(whole: i128, decimals: Str) -> List<Text> {
  var all = List<Text>()
  for spelling in spellings(whole) {
    if spelling.char_list().last() is some('0'..='9' | '０'..='９') {
      all.push("{spelling}.{decimals}")
      all.push("{spelling}．{wide_digits(decimals)}")
    } else {
      for point in ["点", "．", "."] { all.push("{spelling}{point}{kanji_digits(decimals)}") }
    }
  }

  all
}

// Each kanji that can follow decimals, and how many digits it moves the point by.
const scales: List<(Text, Int)> = [
  ("百", 2),
  ("千", 3),
  ("万", 4),
  ("十万", 5),
  ("百万", 6),
  ("千万", 7),
  ("億", 8),
  ("千億", 11),
  ("兆", 12),
  ("京", 16),
  ("千京", 19),
]

// Writes the number as a count of each scale, so that 12500 becomes 1.25万 and 12.5千.
pub fn scaled_spellings(whole: i128, decimals: Str) -> List<Text> {
  var all = List<Text>()
  for (scale, zeros) in scales {
    digits = "{whole}".pad_start(zeros + 1, '0')
    count = digits[..digits.size - zeros]
    moved = digits[digits.size - zeros..]
    fraction = if decimals.is_empty() { without_last_zeros(moved) } else { moved + decimals }

    // Nobody counts more than nine tens.
    if scale.starts_with("十") and count.size > 1 { continue }

    all.push("{count.with_commas()}.{fraction}{scale}")
    all.push("{wide_digits(count)}．{wide_digits(fraction)}{scale}")
    all.push("{kanji_digits(count)}．{kanji_digits(fraction)}{scale}")

    // The count of a unit is written in any way but with 点, which may count items there. It may
    // follow larger units, as in 1兆2.5億.
    if zeros % 4 == 0 {
      unit = i128(Int(10).pow(zeros))
      above = whole - whole % (unit * 10_000)
      start = if above > 0 { by_groups(above, group => "{group}") } else { "" }
      for spelling in decimal_spellings(whole / unit % 10_000, fraction) {
        if not spelling.contains("点") { all.push("{start}{spelling}{scale}") }
      }
    }
  }

  all
}

pub fn digits_of(decimals: [Digit]) -> Text { decimals.map(digit => "{digit}").join("") }

// Writes a number that may have decimals, with any point in its usual place.
pub fn usual_spellings(whole: i128, decimals: [Digit]) -> List<Text> {
  if decimals.is_empty() { spellings(whole) } else { decimal_spellings(whole, digits_of(decimals)) }
}

// The same, and then with its point moved.
pub fn all_spellings(whole: i128, decimals: [Digit]) -> List<Text> {
  usual_spellings(whole, decimals) + scaled_spellings(whole, digits_of(decimals))
}

// One digit has to stay after the point.
fn without_last_zeros(digits: Str) -> Text { digits.trim_end_chars("0").pad_end(1, '0') }

// Writes the number in each older form of the formal numerals, and with radicals for 一, 二, 八 and
// 十.
pub fn rare_spellings(whole: i128) -> List<Text> {
  forms = [
    ("零壹貳參四伍六七八九", "拾", "陌"),
    ("零弌弍弎四五六七八九", "十", "百"),
    ("零壱貮参四五六七八九", "拾", "佰"),
    ("〇\u{2f00}\u{2f06}三四五六七\u{2f0b}九", "\u{2f17}", "百"),
  ]

  forms.map(((digits, ten, hundred)) => {
    by_groups(whole, group => by_places(group, digits, ["", ten, hundred, "仟"], true))
  })
}

// Writes every digit in its formal form, though 肆, 陸, 漆, 捌 and 玖 are also words.
pub fn fully_formal(whole: i128) -> Text {
  by_groups(whole, group => by_places(group, "零壹貳參肆伍陸漆捌玖", ["", "拾", "佰", "阡"], true))
    .replace("万", "萬")
}

fn is_in_count(c: Char) -> Bool { "0123456789,〇一二三四五六七八九壱弐参伍".char_list().has(c) }

fn is_scale(c: Char) -> Bool { "十百千拾佰阡万億兆京".char_list().has(c) }

// Puts the blank in place of each count in turn, so that 3万5千 becomes 〇〇万5千 and 3万〇〇千.
// Digits after a point aren't a count, and nor are Arabic digits before one.
pub fn with_blanks(spelling: Str, blank: Str) -> List<Text> {
  var all = List<Text>(), before = "", rest = spelling
  loop {
    while rest.char_list().first() is some(c) and is_in_count(c) { _ = rest.next_char() }
    match rest.char_list()[..] {
      [] => all.push("{before}{blank}")
      [c, ..] if is_scale(c) => all.push("{before}{blank}{rest}")
      ['点' | '．' | '.', next, ..] if next is not '0'..='9' | '０'..='９' =>
        all.push("{before}{blank}{rest}")
      else => {}
    }

    if not (rest.next_char() is some(c) and is_scale(c)) { return all }
    before = spelling[..spelling.size - rest.size]
  }
}

// Writes the number with a word for "some" in place of the count before one of its places or units,
// so that 1万3千 becomes 1万数千.
pub fn rough_spellings(whole: i128) -> List<Text> {
  var all = List<Text>()
  for spelling in spellings(whole) {
    var before = "", count = ""
    for c in spelling.chars {
      if is_in_count(c) {
        count.push_char(c)
        continue
      }

      if is_scale(c) {
        after = spelling[before.size + count.size..]
        for word in ["何", "数", "數", "幾"] { all.push("{before}{word}{after}") }
      }

      before.add("{count}{c}")
      count.clear()
    }
  }

  all
}

// Types a zero in the other script, for each zero that follows a digit in turn.
pub fn with_stray_zeros(spelling: Str) -> List<Text> {
  var all = List<Text>(), before = "", follows_digit = false
  for c in spelling.chars {
    after = spelling[before.size + c.utf8_size()..]
    if follows_digit and c is '0' | '０' { all.append(["{before}〇{after}", "{before}○{after}"]) }
    if follows_digit and c == '〇' { all.append(["{before}0{after}", "{before}０{after}"]) }
    follows_digit = c is '０'..='９' or (is_in_count(c) and c != ',')
    before.push_char(c)
  }

  all
}

pub table Comma    | mark: Char {
  ascii            | ','
  wide             | '，'
  ideographic      | '、'
  half_ideographic | '､'
}

// Types a spelling's commas as the given ones, in turn. Any further ones stay as they are.
pub fn with_typed_commas(spelling: Str, commas: [Comma]) -> Text {
  var written = "", seen = 0
  for c in spelling.chars {
    if Comma.all.any(comma => comma.mark == c) and commas.get(seen) is some(typed) {
      written.push_char(typed.mark)
      seen += 1
    } else {
      written.push_char(c)
    }
  }

  written
}

// Types the mark for each comma between Arabic digits in turn, and for that one and all after it.
pub fn with_mark_for_commas(spelling: Str, mark: Str) -> List<Text> {
  var all = List<Text>(), before = "", rest = spelling
  while rest.next_char() is some(c) {
    if c is ',' | '，' {
      all.append([before + mark + rest, before + mark + rest.replace("{c}", mark)])
    }

    before.push_char(c)
  }

  all
}

fn is_hundred_or_more(c: Char) -> Bool { "百千佰阡陌仟万萬億兆京垓".char_list().has(c) }

// Types the space on each side of 百, 千 and each unit in turn, and then in all of those places.
pub fn with_spaces(spelling: Str, space: Str) -> List<Text> {
  var all = List<Text>(), before = "", everywhere = "", follows_scale = false
  for c in spelling.chars {
    is_place = is_hundred_or_more(c) or (follows_scale and c is not '点' | '．' | '.')
    if is_place and not before.is_empty() {
      all.push(before + space + spelling[before.size..])
      everywhere.add(space)
    }

    follows_scale = is_hundred_or_more(c)
    before.push_char(c)
    everywhere.push_char(c)
  }

  if all.size > 1 { all.push(everywhere) }
  all
}
