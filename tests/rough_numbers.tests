// Numbers and fractions with 数, 幾 or 何 for "some", of which no part may be read.

import josushi { Counter, Reader, Whole }
import /src/scribe { rough_spellings, spellings }
import ./helpers { expect_all_left, look_alikes, people, read_text, reader, report, reports }

test "a rough number is left and reported, with its 数 or 幾" {
  expect reports("被害は数千万円。") == [report("数千万", 9, :unclear_number)]
  expect reports("数十人と幾千年と数万人") == [
    report("数十", 0, :unclear_number),
    report("幾千", 12, :unclear_number),
    report("数万", 24, :unclear_number),
  ]
}

test "数 and 幾 inside a number are reported as 何 is" {
  rough = each("何", "数", "幾")
  expect reports("百{rough}十人")
    == [report("百", 0, :no_counter), report("{rough}十", 3, :unclear_number)]
  expect reports("1万{rough}千円")
    == [report("1万", 0, :no_counter), report("{rough}千", 4, :unclear_number)]
}

test "数 and 幾 are plain text unless a place or a unit follows" {
  result = read_text("人数10人、人数三十人、数本")
  expect result.text() == "人数じゅうにん、人数さんじゅうにん、数本"
  expect result.unread().is_empty()
  expect reports(each("幾人", "幾", "数")).is_empty()
}

test "a word that ends in 数 is taken for a rough number, unless it's an ordinary word" {
  expect reports("人数十人") == [report("数十", 3, :unclear_number)]
  result = reader(["人数"]).read("人数十人")
  expect result.text() == "人数じゅうにん"
  expect result.unread().is_empty()
}

test "no part of any rough number is read" (whole: Whole) {
  for numeral in rough_spellings(whole) { expect_all_left(numeral) }
}

test "a rough number or a blank at either end leaves the whole" {
  rough = each("数十", "○千")
  mark = each("〜", "分の")
  numbers = each("500{mark}{rough}", "{rough}{mark}5")
  expect reports("{numbers}人") == [report(numbers, 0, :unclear_number)]
}

test "a rough fraction is left whole" {
  reading = read_text("数分の1秒と何分の一と人数分の4個と数分の休憩", ["人数"])
  expect reading.text() == "数分の1秒と何分の一と人数分のよんこと数分の休憩"
  expect reading.unread()
    == [report("数分の1", 0, :unclear_number), report("何分の一", 16, :unclear_number)]
}

test "a number before a rough fraction is reported separately" {
  expect reports("十数分の1秒")
    == [report("十", 0, :no_counter), report("数分の1", 3, :unclear_number)]
}

test "a word that ends in 数 begins a rough fraction, unless it's an ordinary word" {
  expect reports("人数分の4個") == [report("数分の4", 3, :unclear_number)]
}

test "a rough fraction is still reported for an unknown counter" {
  expect reports("幾分の1頭") == [report("幾分の1", 0, :unknown_counter("頭"))]
}

test "数分の is plain text before an ordinary word that stands" {
  expect reports(each("数分の一部", "-何分の十分な休憩", "数分の-一部"), look_alikes).is_empty()
  expect reports("5〜数分の一部", look_alikes) == [report("5", 0, :no_counter)]
  expect read_text("3分の数分の一部", look_alikes).text() == "さんぷんの数分の一部"
}

test "an ordinary word gives way to a rough fraction" {
  numbers = each("数分の1", "数分の十分の一", "数分の八百二")
  expect reports("{numbers}秒", ["数分"] + look_alikes) == [report(numbers, 0, :unclear_number)]
}

test "no part of a fraction is read if any count in it is rough" (below: Whole, above: Whole) {
  reader = Reader([people(), Counter("分", "ふん", :h_to_p)])
  var fractions = List<Text>()
  for word in ["数", "數", "幾", "何"] {
    for second in spellings(above) { fractions.push("{word}分の{second}") }
    fractions.append(["-{word}分の{above}", "{word}分の-{above}", "{word}分の数十"])
    fractions.append(["{below}〜{word}分の{above}", "{below}分の{word}分の{above}"])
    fractions.push("{below}{word}分の{above}")
  }

  for first in rough_spellings(below).first_items(16) { fractions.push("{first}分の{above}") }
  for numbers in fractions {
    pieces = reader.read("{numbers}人").pieces
    reports = pieces[..pieces.size - 1]
    expect pieces.last() == :plain("人") and reports.all(piece => piece is :unread(_))
    expect reports.last() is some(:unread(unread))
      and unread.reason == :unclear_number
      and unread.written.contains("分の")
  }
}
