// Writes a number in each way that people do. It shares nothing with the code that reads them.

fn in_script(digits: Str, script: Str) -> Text {
  var written = ""
  for byte in digits.bytes {
    written.push_char(if byte.to_digit(10) is some(n) { script.char_list()[n] } else { Char(byte) })
  }

  written
}

fn kanji_digits(digits: Str) -> Text { in_script(digits, "〇一二三四五六七八九") }

// Writes each group of four digits that isn't zero, followed by its unit.
fn by_groups(whole: i128, write: fn(Int) -> Text) -> Text {
  if whole == 0 { return kanji_digits("0") }

  var written = "", left = whole
  for unit in ["", "万", "億", "兆", "京"] {
    if left % 10_000 > 0 { written = write(Int(left % 10_000)) + unit + written }
    left /= 10_000
  }

  written
}

fn by_places(group: Int, script: Str, places: [Str], writes_one: Bool) -> Text {
  var written = "", left = group
  for place in places {
    digit = left % 10
    if digit == 1 and not writes_one and not place.is_empty() {
      written = place + written
    } else if digit > 0 {
      written = in_script("{digit}", script) + place + written
    }

    left /= 10
  }

  written
}

pub fn spellings(whole: i128) -> List<Text> {
  digits = "{whole}"
  var all: List<Text> = [
    digits,
    digits.with_commas(),
    in_script(digits.with_commas(), "０１２３４５６７８９").replace(",", "，"),
    by_groups(whole, group => "{group}"),
    by_groups(whole, group => "{group}".with_commas()),
    by_groups(whole, group => by_places(group, "0123456789", ["", "十", "百", "千"], true)),
    by_groups(
      whole,
      group => by_places(group, "〇一二三四五六七八九", ["", "十", "百", "千"], false),
    ),
    by_groups(
      whole,
      group => by_places(group, "零壱弐参四伍六七八九", ["", "拾", "佰", "阡"], true),
    ),
  ]

  // Written digit by digit, these could mean "one or two" and so on.
  if not [12, 23, 34, 45, 56, 67, 78, 89].any(pair => i128(pair) == whole) {
    all.push(kanji_digits(digits))
    all.push(kanji_digits(digits.with_commas()).replace(",", "、"))
  }

  all
}

// Writes the number with a word for "some" in place of the count before one of its places or units,
// so that 1万3千 becomes 1万数千.
pub fn rough_spellings(whole: i128) -> List<Text> {
  counts = "0123456789,〇一二三四五六七八九壱弐参伍".char_list()
  var all = List<Text>()
  for spelling in spellings(whole) {
    var before = "", count = ""
    for c in spelling.chars {
      if counts.has(c) {
        count.push_char(c)
        continue
      }

      if "十百千拾佰阡万億兆京".char_list().has(c) {
        after = spelling[before.size + count.size..]
        for word in ["何", "数", "數", "幾"] { all.push("{before}{word}{after}") }
      }

      before.add("{count}{c}")
      count.clear()
    }
  }

  all
}

pub table Comma    | mark: Char {
  ascii            | ','
  wide             | '，'
  ideographic      | '、'
  half_ideographic | '､'
}

// Types a spelling's commas as the given ones, in turn. Any further ones stay as they are.
pub fn with_typed_commas(spelling: Str, commas: [Comma]) -> Text {
  var written = "", seen = 0
  for c in spelling.chars {
    if Comma.all.any(comma => comma.mark == c) and commas.get(seen) is some(typed) {
      written.push_char(typed.mark)
      seen += 1
    } else {
      written.push_char(c)
    }
  }

  written
}
