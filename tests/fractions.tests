// Two numbers with 分の between them.

import josushi { Counter, Fraction, Number, Reader, Reason, Term }
import ./helpers { counters, read_text, reader, report, reports, spoken, too_large }

test "分の between two numbers is a fraction, and minutes anywhere else" {
  text = "3分の1と十分の一と三分の二以上と3分の遅れと5分の一部"
  words = ["以上", "十分", "一部"]
  expect spoken(text, words)
    == "さんぶんのいちとじゅうぶんのいちとさんぶんのに以上とさんぷんの遅れとごふんの一部"
  expect read_text(text, words).fractions().size == 3 and read_text(text, words).amounts().size == 2
}

test "a counter joins a fraction by its sound class, whatever the reader's other counters are" {
  others = counters().filter(counter => counter.written != "分")
  known = each(reader(), Reader(others), Reader(others + [Counter.irregular("分の", [])]))
  reading = known.read("2分の1本と3分の2人と1万分の1")
  expect reading.text() == "にぶんのいっぽんとさんぶんのににんといちまんぶんのいち"
  expect reading.fractions().map(fraction => fraction.counter) == ["本", "人", none]
  expect reading.unread().is_empty()
}

test "a fraction has its place, its numbers and their alternatives" {
  expect read_text("約千分の10本").fractions() == [
    Fraction {
      start: 3,
      written: "千分の10本",
      counter: "本",
      kana: "せんぶんのじゅっぽん",
      denominator: Frozen.of(Term {
        written: "千",
        number: Number { whole: 1000 },
        kana: "せん",
        alternatives: ["いっせん"],
      }),
      numerator: Frozen.of(Term {
        written: "10",
        number: Number { whole: 10 },
        kana: "じゅっぽん",
        alternatives: ["じっぽん"],
      }),
    },
  ]
}

test "no exception applies to a fraction, but its counter is a word before the next number" {
  expect spoken("5分の4人と今月2分の1日と5分の4月1日", ["今月"])
    == "ごぶんのよんにんと今月にぶんのいちにちとごぶんのよんがつついたち"
}

expect spoken("1.5万分の1、3分の0") == "いちまんごせんぶんのいち、さんぶんのぜろ"
expect spoken("3分の1本部", ["本部"]) == "さんぶんのいち本部"

test "what can't be read as a fraction is left whole" {
  expect reports("2分の3本と2分の1カップと3分の1〜2分の1") == [
    report("2分の3", 0, :unclear_number),
    report("2分の1", 14, :unknown_counter("カップ")),
    report("3分の1〜2分の1", 34, :unclear_number),
  ]
}

test "a fraction that can't be read has the first reason that fits" {
  (numbers, after, reason) = each(
    ("1〜2分の3", "頭", Reason.unknown_counter("頭")),
    ("2分の2", "", Reason.unclear_number),
    ("2分の3", "以上", Reason.unclear_number),
    ("1〜3分の2", "以上", Reason.unclear_number),
    ("2.0分の1", "つ", Reason.unclear_number),
    ("2分の0.5", "つ", Reason.unclear_number),
    ("数百分の1", "", Reason.unclear_number),
    ("{too_large}分の二三", "", Reason.unclear_number),
    ("3分の{too_large}", "", Reason.unclear_number),
    ("{too_large}分の1", "つ", Reason.number_too_large),
    ("2垓分の1垓", "", Reason.number_too_large),
    ("2分の1", "つ", Reason.no_reading("つ")),
  )

  expect reports(numbers + after, ["以上"]) == [report(numbers, 0, reason)]
}

test "an ordinary word gives way to a fraction, unless the numbers after it are in words too" {
  expect spoken("十分の一部と3分の十分の一部", ["十分", "一部"])
    == "十分の一部とさんぷんの十分の一部"
  expect spoken("十分の一と十分の一本", ["十分", "十分の一"]) == "十分の一とじゅうぶんのいっぽん"
  expect spoken("5分の一環と十分の一", ["十分", "の一環"]) == "ごふんの一環とじゅうぶんのいち"
  expect spoken("十分の一と", ["十分", "分の一と"]) == "じゅうぶんのいちと"

  numbers = each("十分の三十", "二十分の一〜十分の一", "十分の十分の十分の一")
  expect reports(numbers, ["十分"]) == [report(numbers, 0, :unclear_number)]
}
