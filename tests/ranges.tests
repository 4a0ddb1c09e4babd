// Two numbers with 〜 between them.

import josushi { Number, Range, Reason, Term }
import ./helpers { read_text, regular_reader, report, reports, spoken, too_large }

test "each end of a range is spoken with the counter" {
  text = "2〜4人と二～十二人と10~20分"
  expect spoken(text) == "ふたりからよにんとふたりからじゅうににんとじゅっぷんからにじゅっぷん"

  reading = read_text(text)
  expect reading.ranges().size == 3 and reading.amounts().is_empty()
  expect reading.ranges()[2] == Range {
    start: 29,
    written: "10~20分",
    counter: "分",
    kana: "じゅっぷんからにじゅっぷん",
    first: Frozen.of(Term {
      written: "10",
      number: Number { whole: 10 },
      kana: "じゅっぷん",
      alternatives: ["じっぷん"],
    }),
    second: Frozen.of(Term {
      written: "20",
      number: Number { whole: 20 },
      kana: "にじゅっぷん",
      alternatives: ["にじっぷん"],
    }),
  }
}

expect spoken("3〜1本と1.5〜二人と1〜2つ")
  == "さんぼんからいっぽんといってんごにんからふたりとひとつからふたつ"

test "only one mark, with nothing else between the numbers, makes a range" {
  expect read_text("9分〜18分").amounts().size == 2

  between = each("-", "〜〜", " 〜", "〜 ", "〜約")
  expect read_text("2{between}3本").text() == "2{between}さんぼん"
}

test "only the first end of a range takes an exception after a word" {
  expect spoken("4月1〜3日と4月、1日と1〜3日")
    == "しがつついたちからみっかとしがつ、いちにちといちにちからみっか"
  expect spoken("今月1〜1日と3〜4月1日", ["今月"])
    == "今月ついたちからいちにちとさんがつからしがつついたち"
}

test "a range that can't be read is one report, with the first reason that fits" {
  (numbers, after, reason) = each(
    ("1/2〜{too_large}", "頭", Reason.unknown_counter("頭")),
    ("2〜3", "以上", Reason.unknown_counter("以上")),
    ("1〜2〜3", "。", Reason.no_counter),
    ("1〜2~3～4", "つ", Reason.unclear_number),
    ("{too_large}〜二三", "つ", Reason.unclear_number),
    ("数十〜{too_large}", "つ", Reason.unclear_number),
    ("3〜{too_large}", "つ", Reason.number_too_large),
    ("1垓〜3", "つ", Reason.number_too_large),
    ("3〜1", "つ", Reason.no_reading("つ")),
  )

  expect reports(numbers + after, ["以上"]) == [report(numbers, 0, reason)]
}

test "what can't be read as a range is left whole" {
  expect reports("二〜三十人、2〜3頭、1〜3つ、1〜2〜3本、2〜3。") == [
    report("二〜三十", 0, :unclear_number),
    report("2〜3", 18, :unknown_counter("頭")),
    report("1〜3", 29, :no_reading("つ")),
    report("1〜2〜3", 40, :unclear_number),
    report("2〜3", 55, :no_counter),
  ]
}

expect reports("A400〜500円", ["A4"]) == [report("00〜500", 2, :unclear_number)]

test "an ordinary word gives way to a longer range that begins at the same place" {
  expect spoken("十〜20円と109〜200円", ["十", "109"])
    == "じゅうえんからにじゅうえんとひゃくきゅうえんからにひゃくえん"
  expect spoken("1〜2と1〜2本と1〜20本", ["1〜2"])
    == "1〜2といっぽんからにほんといっぽんからにじゅっぽん"
  expect reports("1〜十〜3本", ["十"]) == [report("1〜十〜3", 0, :unclear_number)]
}

test "a numeral in an ordinary word that stands is no part of a range" {
  expect reports(each("5〜十分", "5〜一部", "5〜109 ", "5〜二本"), ["十分", "一部", "109", "〜二"])
    == [report("5", 0, :no_counter)]
  expect reports("1〜2〜一部", ["一部"]) == [report("1〜2", 0, :no_counter)]
  expect spoken("統一〜3本と十〜一部と109 500〜600円", ["統一", "十", "一部", "109"])
    == "統一〜さんぼんと十〜一部と109 ごひゃくえんからろっぴゃくえん"
}

// The unit or the place that the first end may share with the second.

fn first_ends(text: Str) -> List<Number> {
  read_text(text).ranges().map(range => range.first.number)
}

test "the first end borrows a large unit, if it's then still the smaller" {
  text = "400〜600万円と5000〜1万円と1.5〜2億円"
  expect spoken(text)
    == "よんひゃくまんえんからろっぴゃくまんえんとごせんえんからいちまんえんといちおくごせんまんえんからにおくえん"
  expect first_ends(text)
    == [Number { whole: 400_0000 }, Number { whole: 5000 }, Number { whole: 1_5000_0000 }]
}

test "only the largest written unit is borrowed, and only by a number that has none" {
  (numbers, first) = each(
    ("1〜1億2000万", Number { whole: 1_0000_0000 }),
    ("5000〜1億2000万", Number { whole: 5000 }),
    ("1〜30000万", Number { whole: 1_0000 }),
    ("1〜30000", Number { whole: 1 }),
    ("1万〜3兆", Number { whole: 1_0000 }),
    ("2千〜3千萬", Number { whole: 2000_0000 }),
    ("二十．五〜三十兆", Number { whole: 20_5000_0000_0000 }),
    ("1〜1万", Number { whole: 1 }),
    ("1.00001〜1.00002万", Number { whole: 1_0000, decimals: [1] }),
    ("1.00001〜1.000010万", Number { whole: 1, decimals: [0, 0, 0, 0, 1] }),
    ("9998〜9999京", Number { whole: 99_980_000_000_000_000_000 }),
    ("10000〜9999京", Number { whole: 1_0000 }),
  )

  expect first_ends("{numbers}円") == [first]
}

test "an exception goes by the first end's value after it has borrowed" {
  expect spoken("2〜3万人と今月1〜3万日", ["今月"])
    == "にまんにんからさんまんにんと今月いちまんにちからさんまんにち"
}

test "a range is unclear if its first digits may count the place of the second" {
  numbers = each(
    "2〜3千",
    "2〜3千万",
    "二〜参拾五",
    "80〜120百万",
    "1.5〜2千",
    "2〜2.5千",
    "1,000〜2,000千",
    "2〜3千垓",
    "2〜{too_large}千",
  )

  expect reports("{numbers}円") == [report(numbers, 0, :unclear_number)]
}

test "any other range with a place in its second end is read" {
  (numbers, first) = each(
    ("五〜二十", 5),
    ("二〜二十", 2),
    ("二〜十五", 2),
    ("一〜廿", 1),
    ("十〜20百", 10),
    ("2〜3万5千", 2_0000),
  )

  expect first_ends("{numbers}円") == [Number { whole: first }]
}

// A range that would take in the end of a date or a time.

test "a range doesn't take in the end of a date or a time" {
  reading = read_text("4月29〜5月5日と9時30〜10時と2026年12月28〜2027年")
  expect reading.text()
    == "しがつ29〜5月いつかとくじ30〜10時とにせんにじゅうろくねんじゅうにがつ28〜2027年"
  expect reading.unread() == [
    report("29〜5", 4, :unclear_number),
    report("30〜10", 24, :unclear_number),
    report("28〜2027", 49, :unclear_number),
  ]
}

test "a range after an amount with another counter is read" {
  reading = read_text("4月1〜5日と9時30〜45分と1日2〜3回")
  expect reading.text()
    == "しがつついたちからいつかとくじさんじゅっぷんからよんじゅうごふんといちにちにかいからさんかい"
  expect reading.unread().is_empty()
}

test "a true range is left too, unless a space parts it from an amount with its counter" {
  reading = regular_reader().read("1回2〜3回と1回 2〜3回")
  expect reading.text() == "いっかい2〜3回といっかい にかいからさんかい"
  expect reading.unread() == [report("2〜3", 4, :unclear_number)]
}

test "what follows such a range is read as after any other report" {
  expect read_text("4月29〜5月1日と9時30〜10時-11時").text()
    == "しがつ29〜5月いちにちとくじ30〜10時-11時"
}

test "such a range is unclear even if it's too large" {
  numbers = "1〜{"9".repeat(21)}"
  expect read_text("4月{numbers}月").unread() == [report(numbers, 4, :unclear_number)]
}

test "only amounts with nothing between them make a range unclear" {
  before = each("4月 ", "4月と1日", "4月(", "3〜4月", "4月1〜2日", "2分の1月", "二三月", "4月3頭")
  expect read_text("{before}5〜6月").ranges().last()?.written == "5〜6月"
  expect read_text("4月2分の1月と4月5月").unread().is_empty()
}
