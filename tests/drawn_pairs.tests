// Draws ranges and fractions in every spelling, and checks them against a plain statement of their
// rules that shares nothing with the reader.

import josushi { Counter, Fraction, Number, Piece, Reader, Whole }
import /src/listener { hear }
import /src/scribe { spellings }
import ./helpers { people, report }

type Small = Int where 0 <= it <= 12_000
type Zeros = Int where 0 <= it <= 15

fn left_unclear(numbers: Str) -> List<Piece> {
  [:unread(report(numbers, 0, :unclear_number)), :plain("人")]
}

// Returns the value of the digits that a spelling begins with, if any, and the rest of it.
fn leading_digits(spelling: Str) -> (i128?, Text) {
  scripts = ["0123456789", "０１２３４５６７８９", "〇一二三四五六七八九", "零壱弐参四伍六七八九"]
  var value: i128? = none, rest = ""
  for c in spelling.chars {
    if rest.is_empty() and c is ',' | '，' | '、' { continue }
    if rest.is_empty()
        and scripts.filter_map(script => script.char_list().find(c)).first() is some(digit) {
      value = (value else 0) * 10 + digit
    } else {
      rest.push_char(c)
    }
  }

  (value, rest)
}

fn largest_unit(spelling: Str) -> i128 {
  var largest: i128 = 1, unit: i128 = 1
  for kanji in ["万", "億", "兆", "京"] {
    unit *= 10_000
    if spelling.contains(kanji) { largest = unit }
  }

  largest
}

// Returns the value that a range starts at, or none if it's unclear.
fn start_of(from: Whole, first: Str, to: Whole, second: Str) -> Whole? {
  (digits, rest) = leading_digits(second)
  has_place = rest.char_list().first() is some('十' | '百' | '千' | '拾' | '佰' | '阡')
  if leading_digits(first).1.is_empty() and has_place and digits is some(count) and count > from {
    return none
  }

  borrowed = from * largest_unit(second)
  if largest_unit(first) == 1 and borrowed < to { borrowed } else { from }
}

fn expect_range(from: Whole, to: Whole, mark: Str) {
  counter = people()
  reader = Reader([counter])
  for first in spellings(from) {
    for second in spellings(to) {
      reading = reader.read("{first}{mark}{second}人")
      start = start_of(from, first, to, second) else {
        expect reading.pieces == left_unclear(first + mark + second)
        continue
      }

      [:range(range)] = reading.pieces[..] else panic("{first}{mark}{second} isn't one range")
      expect range.written == "{first}{mark}{second}人"
      expect range.kana == counter.readings(start)[0] + "から" + counter.readings(to)[0]
      for (end, written, whole) in [(range.first, first, start), (range.second, second, to)] {
        expect end.written == written and end.number == Number { whole }
        expect [end.kana] + end.alternatives == counter.readings(whole)
      }
    }
  }
}

test "any range is read by its rules, however it's written" (
  from: Small,
  count: Small,
  zeros: Zeros,
) {
  expect_range(from, i128(count) * Int(10).pow(zeros), each("〜", "～", "~"))
}

test "so is a range between any two numbers" (from: Whole, to: Whole) {
  expect_range(from, to, "〜")
}

// The parts of a date or a time, largest first.
const calendar = ["年", "月", "日", "時", "分"]

// Writes these parts of a date or a time, and leaves off the last one's counter.
fn moment(counts: [Small], from: Int, to: Int) -> Text {
  var text = ""
  for at in from..to { text.add("{counts[at]}{calendar[at]}") }
  text + "{counts[to]}"
}

test "a span of dates or times has a range only if its two numbers count the same thing" (
  start: [Small; 5],
  end: [Small; 5],
) {
  reader = Reader(calendar.map(unit => Counter(unit, "つ", :plain)))
  for first in 0..5 {
    for last in first..5 {
      // The end leaves out the larger parts that it shares with the start.
      for resumed in first..=last {
        before = moment(start, first, last)
        reading = reader.read("{before}〜{moment(end, resumed, last)}{calendar[last]}")
        numbers = "{start[last]}〜{end[resumed]}"
        expect reading.amounts().size == (last - first) + (last - resumed)
        if resumed == last {
          expect reading.ranges().map(range => range.written) == [numbers + calendar[last]]
          expect reading.unread().is_empty()
        } else {
          at = before.size - "{start[last]}".size
          expect reading.ranges().is_empty()
          expect reading.unread() == [report(numbers, at, :unclear_number)]
        }
      }
    }
  }
}

fn expect_fraction(below: Whole, above: Whole) {
  reader = Reader([people()])
  for first in spellings(below) {
    for second in spellings(above) {
      reading = reader.read("{first}分の{second}人")
      if above >= below {
        expect reading.pieces == left_unclear("{first}分の{second}")
        continue
      }

      [:fraction(fraction)] =
        reading.pieces[..] else panic("{first}分の{second} isn't one fraction")
      Fraction { denominator, numerator, .. } = fraction
      expect denominator.number == Number { whole: below } and denominator.written == first
      expect numerator.number == Number { whole: above } and numerator.written == second
      expect fraction.kana == denominator.kana + "ぶんの" + numerator.kana
      for kana in [denominator.kana] + denominator.alternatives { expect hear(kana) == (below, "") }
      expect [numerator.kana] + numerator.alternatives
        == Counter("人", "にん", :plain).readings(above)
    }
  }
}

test "any fraction is read by its rules, however it's written" (below: Whole, above: Whole) {
  expect_fraction(below, above)
  expect_fraction(above, below)
}

// 十分 and 一 are ordinary words here, and 分 is a counter. So 十 is only in a word before 分の,
// and 一 only where no counter follows it.
fn is_in_word(numeral: Str, after: Str) -> Bool {
  (numeral == "十" and after == "分の") or (numeral == "一" and after is "〜" | "")
}

fn expect_chain(reader: Reader, numerals: [Str], marks: [Str]) {
  var text = "", joined = "", count = 0
  for at, numeral in numerals {
    text.add(numeral)
    if not is_in_word(numeral, marks[at]) {
      joined = text
      count = at + 1
    }

    text.add(marks[at])
  }

  // The words at the end stand. All the other numerals are in one piece.
  pieces = reader.read(text).pieces.filter(piece => piece is not :plain(_))
  expect pieces.size == min(count, 1)
  match pieces.first() else return {
    :amount(amount) => expect count == 1 and amount.written == joined + amount.counter
    :range(range) => expect count == 2 and range.written == joined + range.counter
    :fraction(fraction) =>
      expect count == 2 and fraction.written == joined + (fraction.counter else "")
    :unread(unread) => expect unread.written == joined
    :plain(_) => {}
  }
}

fn expect_longer_chains(reader: Reader, numerals: [Str], marks: [Str]) {
  for numeral in ["3", "十", "一"] {
    for last in ["", "人"] { expect_chain(reader, numerals + [numeral], marks + [last]) }
    if numerals.size == 4 { continue }
    for mark in ["〜", "分の"] {
      expect_longer_chains(reader, numerals + [numeral], marks + [mark])
    }
  }
}

test "up to five joined numerals are one piece, apart from the ordinary words that they end with" {
  reader = Reader([people(), Counter("分", "ふん", :h_to_p)], ordinary_words: ["十分", "一"])
  expect_longer_chains(reader, [], [])
}
