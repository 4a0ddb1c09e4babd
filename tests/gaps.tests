// A gap is a 、, a space, an apostrophe or an underscore that may be inside a number.

import josushi { Counter, Number, Reader, Whole }
import /src/scribe {
  Comma, rare_spellings, scaled_spellings, spellings, with_mark_for_commas, with_spaces,
  with_typed_commas,
}
import ./helpers {
  counters, expect_all_left, look_alikes, read_text, reader, reasons, regular_reader, report,
  reports,
}

// Gaps that are typed for a comma.

test "a 、 before three digits may be a comma, so both sides are one unclear number" {
  expect reports("会費は12、000円") == [report("12、000", 9, :unclear_number)]
  numeral = each("１、５００", "1万2、500", "100、200", "1、234、567", "1、000万", "1、000.5")
  expect reports("{numeral}円") == [report(numeral, 0, :unclear_number)]
}

test "a 、 that may be a comma makes a number unclear, however large one side is" {
  numeral = "{"9".repeat(21)}、000"
  expect reports("{numeral}円") == [report(numeral, 0, :unclear_number)]
}

test "any other 、 comes between two numbers, or marks off thousands in kanji" {
  result = read_text("2、3人と1、2000円と3本、500円と一、五〇〇円")
  expect result.text() == "2、さんにんと1、にせんえんとさんぼん、ごひゃくえんとせんごひゃくえん"
  expect result.unread() == [report("2", 0, :no_counter), report("1", 11, :no_counter)]

  before = each("1万", "一", "1 ")
  expect read_text("{before}、500円").text() == "{before}、ごひゃくえん"
  expect read_text("1、五〇〇円と1、20円と1、 500円").text()
    == "1、ごひゃくえんと1、にじゅうえんと1、 ごひゃくえん"
}

test "a digit that ends a counter or an ordinary word isn't joined to the number after a 、" {
  known = Reader(counters() + [Counter("m2", "へいべい", :plain)], ordinary_words: ["A4"])
  expect known.read("50m2、300円とA4、500円").text()
    == "ごじゅうへいべい、さんびゃくえんとA4、ごひゃくえん"
}

test "a number is read whole or left whole, however its commas are typed" (
  whole: Whole,
  commas: List<Comma>,
) {
  for spelling in spellings(whole) {
    numeral = with_typed_commas(spelling, commas)
    amounts = read_text("約{numeral}円です").amounts()
    if amounts.is_empty() {
      expect_all_left(numeral)
    } else {
      expect amounts.map(amount => amount.written) == ["{numeral}円"]
      expect amounts[0].number == Number { whole }
    }
  }
}

test "a space or an apostrophe before three digits makes both sides one unclear number" {
  expect reports("会費は1 000円") == [report("1 000", 9, :unclear_number)]
  expect reports("1 000 500円と1'000円と１２’５００円") == [
    report("1 000 500", 0, :unclear_number),
    report("1'000", 15, :unclear_number),
    report("１２’５００", 26, :unclear_number),
  ]

  before = each("12", "１２", "1万2", "二0", "9".repeat(21))
  mark = each(" ", "\u{a0}", "\u{2009}", "\u{202f}", "'", "’")
  numeral = before + mark + each("500", "５0０", "500万", "500.5")
  expect reports("{numeral}円") == [report(numeral, 0, :unclear_number)]
}

test "a number with a space in it is still reported for a missing or unknown counter" {
  expect reports("1 000。") == [report("1 000", 0, :no_counter)]
  expect reasons("1 000頭") == [:unknown_counter("頭")]
}

test "any other gap comes between two numbers" {
  result = read_text("2 30円と1 2000円")
  expect result.text() == "2 さんじゅうえんと1 にせんえん"
  expect result.unread() == [report("2", 0, :no_counter), report("1", 10, :no_counter)]

  gap = each("\t", "\n", "\r\n", "\u{3000}", "  ", " \u{a0}", "' ", "‘")
  apart = read_text("3{gap}500円")
  expect apart.text() == "3{gap}ごひゃくえん"
  expect apart.unread() == [report("3", 0, :no_counter)]
}

test "a space doesn't join three digits to a kanji digit or to 十" {
  before = each("二十", "一", "2〇")
  expect read_text("{before} 500円").text() == "{before} ごひゃくえん"
  expect read_text("1 五〇〇円と一 五〇〇円").text() == "1 ごひゃくえんと一 ごひゃくえん"
}

test "after a zero of the other script, a 、 joins three digits, but a space doesn't" {
  expect reports("2〇、500円") == [report("2〇、500", 0, :unclear_number)]
  expect read_text("2〇, 500円").text() == "2〇, ごひゃくえん"
}

test "an underscore, or a comma and a space, only joins before exactly three digits" {
  expect read_text("1_20円と1, 2000円").text() == "1_にじゅうえんと1, にせんえん"
  gap = each(",  ", ",\u{3000}", "、 ", "_ ", "__", " ,")
  expect read_text("1{gap}500円").text() == "1{gap}ごひゃくえん"
}

test "a digit that ends a counter or an ordinary word isn't joined to the number after a space" {
  known = Reader(counters() + [Counter("m2", "へいべい", :plain)], ordinary_words: ["A4", "109"])
  mark = each(" ", "'")
  result = known.read("50m2{mark}300円とA4{mark}500円と109{mark}800円")
  expect result.text()
    == "ごじゅうへいべい{mark}さんびゃくえんとA4{mark}ごひゃくえんと109{mark}はっぴゃくえん"
  expect result.unread().is_empty()
}

test "any number is left whole if a gap or an apostrophe marks off its thousands" (whole: Whole) {
  mark = each(" ", "\u{a0}", "\u{2009}", "\u{202f}", "'", "’", "_", ", ", "，\u{a0}", ",\u{202f}")
  for spelling in spellings(whole) + scaled_spellings(whole, "5") {
    for numeral in with_mark_for_commas(spelling, mark) {
      expect reports("約{numeral}円です") == [report(numeral, 3, :unclear_number)]
    }
  }
}

// Spaces beside 百, 千 or a larger unit.

test "a number that's typed with a gap is left whole" {
  expect reports("1,234 百万円と-120\u{3000}百万円と1億 2,000万円と1_000円と12, 000円") == [
    report("1,234 百万", 0, :unclear_number),
    report("-120\u{3000}百万", 18, :unclear_number),
    report("1億 2,000万", 37, :unclear_number),
    report("1_000", 56, :unclear_number),
    report("12, 000", 67, :unclear_number),
  ]
}

test "a space beside any large scale joins, in any of its forms" {
  numbers =
    each("5 万", "1.5 兆", "1 京2兆", "壱 萬", "弐阡 伍", "1億 十", "二十 万", "1万 ○千", "1垓 2")
  expect reports("{numbers}円") == [report(numbers, 0, :unclear_number)]
}

expect reports("1万 500円と2〇万 500円")
  == [report("1万 500", 0, :unclear_number), report("2〇万 500", 14, :unclear_number)]

test "a number with a gap is still reported for a missing or unknown counter" {
  numbers = each("1億 2000", "3 千", "1_000", "12, 000")
  expect reports("{numbers}。") == [report(numbers, 0, :no_counter)]
  expect reports("{numbers}頭") == [report(numbers, 0, :unknown_counter("頭"))]
}

test "a space joins a unit that begins an unnamed word, and one after a range" {
  text = "2027 京都と3〜5 万円"
  reading = regular_reader().read(text)
  expect reading.text() == text
  expect reading.unread()
    == [report("2027 京", 0, :unknown_counter("都")), report("3〜5 万", 14, :unclear_number)]
}

test "a space doesn't join a counter or a word to a number" {
  reading = read_text("1万円 500円と東京 3個と2027 千歳", ["千歳"])
  expect reading.text() == "いちまんえん ごひゃくえんと東京 さんこと2027 千歳"
  expect reading.unread() == [report("2027", 31, :no_counter)]
}

test "any other gap keeps two numbers apart" {
  gap = each("\t", "\n", "  ", "\u{3000}\u{3000}", " \u{3000}", "_", ", ", "'")
  expect read_text("3{gap}千円と1万{gap}500円").text() == "3{gap}せんえんと1万{gap}ごひゃくえん"
}

test "a sign, a bullet or a rough number after a space begins anew" {
  expect read_text("1万 -5度と1万 ○3個").text() == "1万 マイナスごどと1万 ○さんこ"
  expect reports("1万 数千円")
    == [report("1万", 0, :no_counter), report("数千", 5, :unclear_number)]
}

test "an ordinary word on either side of a space stands" {
  space = each(" ", "\u{3000}")
  expect reports("2027{space}京都", look_alikes) == [report("2027", 0, :no_counter)]
  expect reports("1億{space}2万{space}十分の一部", look_alikes)
    == [report("1億{space}2万", 0, :no_counter)]
  expect read_text("109{space}千円と1万{space}八百{space}5円", look_alikes).text()
    == "109{space}せんえんと1万{space}八百{space}ごえん"
}

test "a word that gives way to a longer number is joined to the number before the space" {
  numbers = "1万 " + each("八百二", "八百", "十分の一", "八百〜九百")
  expect reports("{numbers}円", look_alikes) == [report(numbers, 0, :unclear_number)]
}

test "any number is left whole with a space beside 百, 千 or a unit" (whole: Whole, pick: u8) {
  known = reader()
  space = [" ", "\u{a0}", "\u{2009}", "\u{202f}", "\u{3000}"][Int(pick) % 5]
  for spelling in spellings(whole) + rare_spellings(whole) + scaled_spellings(whole, "5") {
    for numeral in with_spaces(spelling, space) {
      for numbers in [numeral, "-{numeral}", "{numeral}〜3", "3分の{numeral}"] {
        expect known.read("約{numbers}円").pieces
          == [:plain("約"), :unread(report(numbers, 3, :unclear_number)), :plain("円")]
      }
    }
  }
}
