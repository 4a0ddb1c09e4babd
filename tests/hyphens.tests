// Whether a dash is a hyphen, a sign or in doubt, by the table in README.md.

import josushi { Amount, Counter, Fraction, Number, Piece, Range, Reader, Reading, Unread }
import ./helpers { read_text, reader, regular_reader, report, reports, spoken }

test "a mark directly after a number is a hyphen" {
  mark = each("-", "−", "－")
  reading = read_text("2{mark}3人")
  expect reading.text() == "2{mark}さんにん" and reading.unread() == [report("2", 0, :no_counter)]
  expect reports("2027{mark}01{mark}09").map(unread => unread.written) == ["2027", "01", "09"]
  expect spoken("3分の1{mark}2分の1") == "さんぶんのいち{mark}にぶんのいち"
  expect read_text("-5{mark}{mark}3度").text() == "-5{mark}マイナスさんど"
}

test "a mark between two amounts with the same counter is a hyphen" {
  mark = each("-", "−", "－")
  expect spoken("9時{mark}18時と1本{mark}2本{mark}三本")
    == "くじ{mark}じゅうはちじといっぽん{mark}にほん{mark}さんぼん"
  expect spoken("5度{mark}{mark}3度と5度〜{mark}3度")
    == "ごど{mark}マイナスさんどとごど〜マイナスさんど"
}

test "a hyphen goes by the counter after the whole of a number with a gap" {
  numbers = each("1億 2000万", "3 千", "1_000")
  expect read_text("5円-{numbers}円").unread() == [report(numbers, 5, :unclear_number)]
  expect read_text("5度-{numbers}円").unread() == [report("-{numbers}", 4, :unclear_number)]
}

test "a mark before a range is in doubt, even after the same counter" {
  result = read_text("1本-2〜3本")
  expect result.text() == "いっぽん-2〜3本"
    and result.unread() == [report("-2〜3", 4, :unclear_number)]
}

test "a mark after any other counter or a Latin letter may be either, so its number is unclear" {
  before = each("6時", "-5度", "二三度", "1〜2月", "3kg", "GDP", "Ａ", "A4")
  numbers = each("-", "−", "－") + each("3", "三", "3〜5", "3分の1")
  expect reader(["A4"]).read("{before}{numbers}度").pieces.last_items(2)
    == [:unread(report(numbers, before.size, :unclear_number)), :plain("度")]
}

test "a number after such a mark is still reported for a missing or unknown counter" {
  expect reports("A-3。B-3頭")
    == [report("-3", 1, :no_counter), report("-3", 7, :unknown_counter("頭"))]
}

test "a mark is in doubt after a second counter, but a sign after any other word" {
  reading = regular_reader().read("3人分-200円と3人前-200円")
  expect reading.text() == "さんにん分-200円とさんにん前マイナスにひゃくえん"
  expect reading.unread() == [report("-200", 7, :unclear_number)]
}

test "a hyphen is in doubt if it begins an ordinary word that gives way to a range" {
  expect read_text("2-1〜3度").text() == "2-いちどからさんど"
  expect reports("2-1〜3度", ["-1"])
    == [report("2", 0, :no_counter), report("-1〜3", 1, :unclear_number)]
}

test "a mark that ends a counter isn't a sign" {
  reading = regular_reader([Counter("円-", "えん", :plain)]).read("500円-3本")
  expect reading.text() == "ごひゃくえんさんぼん" and reading.unread().is_empty()
  expect reading.amounts().map(amount => amount.number)
    == [Number { whole: 500 }, Number { whole: 3 }]
}

test "a space makes a sign clear, and a counter with no number is just a word" {
  expect spoken("月-3円、6時 -3度、GDP -3円")
    == "月マイナスさんえん、ろくじ マイナスさんど、GDP マイナスさんえん"
}

test "a word that only ends like a number can have a sign after it" {
  expect spoken("東京-5度、○-3度、統一-1度", ["統一"])
    == "東京マイナスごど、○マイナスさんど、統一マイナスいちど"
}

expect spoken("α-3本") == "αマイナスさんぼん"

// A dash after a tail, such as the 半 of 9時半.

fn negatives(reading: Reading) -> Int { reading.amounts().count(it => it.number.is_negative) }

test "the dash of a span stays plain text after a tail" {
  reading = read_text("4月1日(月)-5日(金)、9時半-18時、3歳児－5歳児")
  expect reading.text()
    == "しがつついたち(月)-いつか(金)、くじ半-じゅうはちじ、さんさい児－ごさい児"
  expect reading.unread().is_empty() and negatives(reading) == 0
}

test "a mark after a tail is in doubt before another counter, and after anything else is a sign" {
  reading = read_text("5日（水・祝）-3度、最高5度最低-3度、5度(日中)-3度")
  expect reading.text()
    == "いつか（水・祝）-3度、最高ごど最低マイナスさんど、ごど(日中)マイナスさんど"
  expect reading.unread() == [report("-3", 19, :unclear_number)]
}

test "an ordinary word keeps a mark after a tail, and its numeral after the mark" {
  reading = read_text("9時半-1と5分頃-十分と1日(月)-5日", ["半-1", "十分", "月"])
  expect reading.text() == "くじ半-1とごふん頃-十分といちにち(月)-いつか"
  expect reading.unread().is_empty()
}

table Day   | written: Str {
  monday    | "月"
  tuesday   | "火"
  wednesday | "水"
  thursday  | "木"
  friday    | "金"
  saturday  | "土"
  sunday    | "日"
  weekday   | "曜"
  holiday   | "祝"
  dot       | "・"
}

// The pieces that begin at a mark or after it, with the plain text that leads up to them.
fn from_mark(known: Reader, before: Str, after: Str) -> List<Piece> {
  var pieces = List<Piece>(), start = 0
  for piece in known.read(before + after).pieces {
    kept = piece.written()[(before.size - start).clamp(0, piece.written().size)..]
    start += piece.written().size
    if kept.is_empty() { continue }
    pieces.push(match piece {
      :plain(_) => :plain(kept)
      :amount(amount) => :amount(Amount { ..amount, start: amount.start - before.size })
      :range(range) => :range(Range { ..range, start: range.start - before.size })
      :fraction(fraction) => :fraction(Fraction { ..fraction, start: fraction.start - before.size })
      :unread(unread) => :unread(Unread { ..unread, start: unread.start - before.size })
    })
  }

  pieces
}

// Each has a number and its known counter, whether or not it's read.
const counted = [
  "9時", "約-5度", "4月1日", "1〜2本", "2分の1本", "二三本", "1万 5円", "3つ", "A-3度",
]

fn marked() -> List<Text> {
  numbers = [
    "18時", "3度", "五日", "1日", "3本", "2〜3本", "2分の1", "1万 5円", "3頭", "3", "一緒", "約3本",
  ]
  ["-", "−", "－"].flat_map(mark => numbers.map(number => mark + number))
}

fn expect_same_after(tail: Str) {
  known = reader(["一緒", "月"])
  for before in counted {
    for after in marked() {
      expect from_mark(known, before + tail, after) == from_mark(known, before, after)

      // The tail is in the one piece of plain text that comes between the numbers.
      pieces = known.read(before + tail + after).pieces
      expect pieces.any(piece => piece is :plain(plain) and plain.contains(tail))
      expect pieces
        .chunks_by(piece => piece is :plain(_))
        .all(run => run[0] is not :plain(_) or run.size == 1)
    }
  }
}

test "a mark after a one-word tail does what it would directly after the counter" {
  expect_same_after(each("半", "目", "生", "児", "頃"))
}

type Days = List<Day> where 1 <= it.size <= 8

test "so does a mark after any days in brackets" (days: Days, opens_wide: Bool, closes_wide: Bool) {
  (open, close) = (if opens_wide { "（" } else { "(" }, if closes_wide { "）" } else { ")" })
  expect_same_after(open + days.map(day => day.written).join("") + close)
}

test "a mark after anything else does what it would at the start of a text" {
  known = reader(["一緒"])
  other = each(
    "前",
    "半頃",
    "半 ",
    " 半",
    "半(月)",
    "(月)(火)",
    "(月",
    "月)",
    "(日中)",
    "(月 )",
    "[月]",
    "()",
  )
  for before in counted.map(text => text + other)
      + ["半", "時半", "3半", "3(月)", "3頭目", "2分の1(月)"] {
    for after in marked() {
      expect from_mark(known, before, after) == from_mark(known, "", after)
    }
  }
}
