// Numbers that depend on a neighbor: dates, ranges and fractions.

import josushi { Counter, Fraction, Number, Range, Reader, Reason, Term }
import ./helpers { counters, read_text, reader, report, reports, spoken }

test "each end of a range is spoken with the counter" {
  text = "2〜4人と二～十二人と10~20分"
  expect spoken(text) == "ふたりからよにんとふたりからじゅうににんとじゅっぷんからにじゅっぷん"

  reading = read_text(text)
  expect reading.ranges().size == 3 and reading.amounts().is_empty()
  expect reading.ranges()[2] == Range {
    start: 29,
    written: "10~20分",
    counter: "分",
    kana: "じゅっぷんからにじゅっぷん",
    first: Frozen.of(Term {
      written: "10",
      number: Number { whole: 10 },
      kana: "じゅっぷん",
      alternatives: ["じっぷん"],
    }),
    second: Frozen.of(Term {
      written: "20",
      number: Number { whole: 20 },
      kana: "にじゅっぷん",
      alternatives: ["にじっぷん"],
    }),
  }
}

expect spoken("3〜1本と1.5〜二人と1〜2つ")
  == "さんぼんからいっぽんといってんごにんからふたりとひとつからふたつ"

test "only one mark, with nothing else between the numbers, makes a range" {
  expect read_text("9分〜18分").amounts().size == 2

  between = each("-", "〜〜", " 〜", "〜 ", "〜約")
  expect read_text("2{between}3本").text() == "2{between}さんぼん"
}

test "only the first end of a range takes an exception after a word" {
  expect spoken("4月1〜3日と4月、1日と1〜3日")
    == "しがつついたちからみっかとしがつ、いちにちといちにちからみっか"
  expect spoken("今月1〜1日と3〜4月1日", ["今月"])
    == "今月ついたちからいちにちとさんがつからしがつついたち"
}

const too_large = "100000000000000000000"

test "a range that can't be read is one report, with the first reason that fits" {
  (numbers, after, reason) = each(
    ("1/2〜{too_large}", "頭", Reason.unknown_counter("頭")),
    ("2〜3", "以上", Reason.unknown_counter("以上")),
    ("1〜2〜3", "。", Reason.no_counter),
    ("1〜2~3～4", "つ", Reason.unclear_number),
    ("{too_large}〜二三", "つ", Reason.unclear_number),
    ("数十〜{too_large}", "つ", Reason.unclear_number),
    ("3〜{too_large}", "つ", Reason.number_too_large),
    ("1垓〜3", "つ", Reason.number_too_large),
    ("3〜1", "つ", Reason.no_reading("つ")),
  )

  expect reports(numbers + after, ["以上"]) == [report(numbers, 0, reason)]
}

expect reports("A400〜500円", ["A4"]) == [report("00〜500", 2, :unclear_number)]

test "an ordinary word gives way to a longer range that begins at the same place" {
  expect spoken("十〜20円と109〜200円", ["十", "109"])
    == "じゅうえんからにじゅうえんとひゃくきゅうえんからにひゃくえん"
  expect spoken("1〜2と1〜2本と1〜20本", ["1〜2"])
    == "1〜2といっぽんからにほんといっぽんからにじゅっぽん"
  expect reports("1〜十〜3本", ["十"]) == [report("1〜十〜3", 0, :unclear_number)]
}

test "a numeral in an ordinary word that stands is no part of a range" {
  expect reports(each("5〜十分", "5〜一部", "5〜109 ", "5〜二本"), ["十分", "一部", "109", "〜二"])
    == [report("5", 0, :no_counter)]
  expect reports("1〜2〜一部", ["一部"]) == [report("1〜2", 0, :no_counter)]
  expect spoken("統一〜3本と十〜一部と109 500〜600円", ["統一", "十", "一部", "109"])
    == "統一〜さんぼんと十〜一部と109 ごひゃくえんからろっぴゃくえん"
}

fn first_ends(text: Str) -> List<Number> {
  read_text(text).ranges().map(range => range.first.number)
}

test "the first end borrows a large unit, if it's then still the smaller" {
  text = "400〜600万円と5000〜1万円と1.5〜2億円"
  expect spoken(text)
    == "よんひゃくまんえんからろっぴゃくまんえんとごせんえんからいちまんえんといちおくごせんまんえんからにおくえん"
  expect first_ends(text)
    == [Number { whole: 400_0000 }, Number { whole: 5000 }, Number { whole: 1_5000_0000 }]
}

test "only the largest written unit is borrowed, and only by a number that has none" {
  (numbers, first) = each(
    ("1〜1億2000万", Number { whole: 1_0000_0000 }),
    ("5000〜1億2000万", Number { whole: 5000 }),
    ("1〜30000万", Number { whole: 1_0000 }),
    ("1〜30000", Number { whole: 1 }),
    ("1万〜3兆", Number { whole: 1_0000 }),
    ("2千〜3千萬", Number { whole: 2000_0000 }),
    ("二十．五〜三十兆", Number { whole: 20_5000_0000_0000 }),
    ("1〜1万", Number { whole: 1 }),
    ("1.00001〜1.00002万", Number { whole: 1_0000, decimals: [1] }),
    ("1.00001〜1.000010万", Number { whole: 1, decimals: [0, 0, 0, 0, 1] }),
    ("9998〜9999京", Number { whole: 99_980_000_000_000_000_000 }),
    ("10000〜9999京", Number { whole: 1_0000 }),
  )

  expect first_ends("{numbers}円") == [first]
}

test "an exception goes by the first end's value after it has borrowed" {
  expect spoken("2〜3万人と今月1〜3万日", ["今月"])
    == "にまんにんからさんまんにんと今月いちまんにちからさんまんにち"
}

test "what can't be read as a range is left whole" {
  expect reports("二〜三十人、2〜3頭、1〜3つ、1〜2〜3本、2〜3。") == [
    report("二〜三十", 0, :unclear_number),
    report("2〜3", 18, :unknown_counter("頭")),
    report("1〜3", 29, :no_reading("つ")),
    report("1〜2〜3", 40, :unclear_number),
    report("2〜3", 55, :no_counter),
  ]
}

test "a range is unclear if its first digits may count the place of the second" {
  numbers = each(
    "2〜3千",
    "2〜3千万",
    "二〜参拾五",
    "80〜120百万",
    "1.5〜2千",
    "2〜2.5千",
    "1,000〜2,000千",
    "2〜3千垓",
    "2〜{too_large}千",
  )

  expect reports("{numbers}円") == [report(numbers, 0, :unclear_number)]
}

test "any other range with a place in its second end is read" {
  (numbers, first) = each(
    ("五〜二十", 5),
    ("二〜二十", 2),
    ("二〜十五", 2),
    ("一〜廿", 1),
    ("十〜20百", 10),
    ("2〜3万5千", 2_0000),
  )

  expect first_ends("{numbers}円") == [Number { whole: first }]
}

test "分の between two numbers is a fraction, and minutes anywhere else" {
  text = "3分の1と十分の一と三分の二以上と3分の遅れと5分の一部"
  words = ["以上", "十分", "一部"]
  expect spoken(text, words)
    == "さんぶんのいちとじゅうぶんのいちとさんぶんのに以上とさんぷんの遅れとごふんの一部"
  expect read_text(text, words).fractions().size == 3 and read_text(text, words).amounts().size == 2
}

test "a counter joins a fraction by its sound class, whatever the reader's other counters are" {
  others = counters().filter(counter => counter.written != "分")
  known = each(reader(), Reader(others), Reader(others + [Counter.irregular("分の", [])]))
  reading = known.read("2分の1本と3分の2人と1万分の1")
  expect reading.text() == "にぶんのいっぽんとさんぶんのににんといちまんぶんのいち"
  expect reading.fractions().map(fraction => fraction.counter) == ["本", "人", none]
  expect reading.unread().is_empty()
}

test "a fraction has its place, its numbers and their alternatives" {
  expect read_text("約千分の10本").fractions() == [
    Fraction {
      start: 3,
      written: "千分の10本",
      counter: "本",
      kana: "せんぶんのじゅっぽん",
      denominator: Frozen.of(Term {
        written: "千",
        number: Number { whole: 1000 },
        kana: "せん",
        alternatives: ["いっせん"],
      }),
      numerator: Frozen.of(Term {
        written: "10",
        number: Number { whole: 10 },
        kana: "じゅっぽん",
        alternatives: ["じっぽん"],
      }),
    },
  ]
}

test "no exception applies to a fraction, but its counter is a word before the next number" {
  expect spoken("5分の4人と今月2分の1日と5分の4月1日", ["今月"])
    == "ごぶんのよんにんと今月にぶんのいちにちとごぶんのよんがつついたち"
}

expect spoken("1.5万分の1、3分の0") == "いちまんごせんぶんのいち、さんぶんのぜろ"
expect spoken("3分の1本部", ["本部"]) == "さんぶんのいち本部"

test "what can't be read as a fraction is left whole" {
  expect reports("2分の3本と2分の1カップと3分の1〜2分の1") == [
    report("2分の3", 0, :unclear_number),
    report("2分の1", 14, :unknown_counter("カップ")),
    report("3分の1〜2分の1", 34, :unclear_number),
  ]
}

test "a fraction that can't be read has the first reason that fits" {
  (numbers, after, reason) = each(
    ("1〜2分の3", "頭", Reason.unknown_counter("頭")),
    ("2分の2", "", Reason.unclear_number),
    ("2分の3", "以上", Reason.unclear_number),
    ("1〜3分の2", "以上", Reason.unclear_number),
    ("2.0分の1", "つ", Reason.unclear_number),
    ("2分の0.5", "つ", Reason.unclear_number),
    ("数百分の1", "", Reason.unclear_number),
    ("{too_large}分の二三", "", Reason.unclear_number),
    ("3分の{too_large}", "", Reason.unclear_number),
    ("{too_large}分の1", "つ", Reason.number_too_large),
    ("2垓分の1垓", "", Reason.number_too_large),
    ("2分の1", "つ", Reason.no_reading("つ")),
  )

  expect reports(numbers + after, ["以上"]) == [report(numbers, 0, reason)]
}

test "an ordinary word gives way to a fraction, unless the numbers after it are in words too" {
  expect spoken("十分の一部と3分の十分の一部", ["十分", "一部"])
    == "十分の一部とさんぷんの十分の一部"
  expect spoken("十分の一と十分の一本", ["十分", "十分の一"]) == "十分の一とじゅうぶんのいっぽん"
  expect spoken("5分の一環と十分の一", ["十分", "の一環"]) == "ごふんの一環とじゅうぶんのいち"
  expect spoken("十分の一と", ["十分", "分の一と"]) == "じゅうぶんのいちと"

  numbers = each("十分の三十", "二十分の一〜十分の一", "十分の十分の十分の一")
  expect reports(numbers, ["十分"]) == [report(numbers, 0, :unclear_number)]
}
