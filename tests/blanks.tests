// 〇 and the circles, which may be a zero, a blank or a bullet.

import josushi { Digit, Number, Whole }
import /src/scribe { all_spellings, decimal_spellings, spellings, with_blanks, with_stray_zeros }
import ./helpers { expect_all_left, numbers_in, read_text, report, reports, spoken }

test "a blank in the middle or at the end of a number makes it unclear" {
  numeral = each("一億〇〇万", "一万〇千", "一万〇〇〇〇", "二十〇", "百〇〇．五")
  expect reports("{numeral}円") == [report(numeral, 0, :unclear_number)]
}

test "a circle inside a number is 〇" {
  expect spoken("百○五円") == "ひゃくごえん"
  expect spoken("三点○五本") == "さんてんぜろごほん"
  expect spoken("一、◯五〇円") == "せんごじゅうえん"
}

test "a circle before a place or a point may be a blank, a zero or a bullet" {
  numeral = each("○百万", "○兆5000億", "○．五", "◯・五", "○点五")
  expect reports("{numeral}円") == [report(numeral, 0, :unclear_number)]
  expect reports("○○千円") == [report("○千", 3, :unclear_number)]
  expect spoken("○三本と○3本") == "○さんぼんと○さんぼん"
}

test "a zero of the other script doesn't begin a new number" {
  numeral = each("2〇27", "二０二七", "1〇", "20○7", "1〇,500", "2〇二七", "一0．五")
  expect reports("{numeral}年") == [report(numeral, 0, :unclear_number)]
  expect read_text("〇3本と唯一3人").text() == "〇さんぼんと唯一さんにん"
}

test "no part of a number that has a blank is read" (whole: Whole, is_decimal: Bool) {
  for spelling in if is_decimal { decimal_spellings(whole, "5") } else { spellings(whole) } {
    for numeral in with_blanks(spelling, "〇〇") { expect_all_left(numeral) }
  }
}

test "a circle for 〇 never makes one number into another" (whole: Whole, decimals: List<Digit>) {
  circle = each("○", "◯")
  for spelling in all_spellings(whole, decimals) {
    numeral = spelling.replace("〇", circle)
    expect numbers_in("約{numeral}円です")
      == if numeral.starts_with(circle) { [] } else { [Number { whole, decimals }] }
  }
}

test "no number is read with circles for a blank" (whole: Whole) {
  for spelling in spellings(whole) {
    for numeral in with_blanks(spelling, "○○") { expect numbers_in("約{numeral}円です").is_empty() }
  }
}

test "no part of a number is read if a zero is in the other script" (whole: Whole) {
  for spelling in spellings(whole) + decimal_spellings(whole, "105") {
    for numeral in with_stray_zeros(spelling) { expect numbers_in("約{numeral}円です").is_empty() }
  }
}
