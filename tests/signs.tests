// The minus sign. The dashes that only look like one are in hyphens.tests.

import josushi { Amount, Counter, Digit, Number, Piece, Reader, Reason, Term, Unread, Whole }
import /src/scribe { all_spellings, rough_spellings, spellings }
import ./helpers { numbers_in, read_text, reader, report, reports, spoken }

fn minus(whole: Whole) -> Number { Number { whole, is_negative: true } }

test "each of the three signs is spoken, and is part of its amount" {
  text = "-5度と−五度と－５度"
  expect spoken(text) == "マイナスごどとマイナスごどとマイナスごど"
  expect read_text(text).amounts().map(amount => (amount.written, amount.start, amount.number))
    == [("-5度", 0, minus(5)), ("−五度", 8, minus(5)), ("－５度", 20, minus(5))]
}

test "a decimal can be negative, and a sign can follow a word" {
  text = "気温は-0.5度、前年比-1.5万円"
  expect spoken(text) == "気温はマイナスれいてんごど、前年比マイナスいちまんごせんえん"
  expect numbers_in(text) == [Number { whole: 0, decimals: [5], is_negative: true }, minus(15_000)]
}

test "the number after a sign keeps its sound changes and exceptions" {
  text = "-10本と-2人と-12人"
  expect spoken(text) == "マイナスじゅっぽんとマイナスふたりとマイナスじゅうににん"
  expect read_text(text).amounts()[0].alternatives == ["マイナスじっぽん"]
}

test "zero keeps its sign" {
  expect spoken("-0度と0度") == "マイナスぜろどとぜろど"
  expect numbers_in("-0度と0度") == [minus(0), Number { whole: 0 }]
}

test "a negative number that can't be read is reported with its sign" {
  expect reports("-3頭と-二三人と-5。") == [
    report("-3", 0, :unknown_counter("頭")),
    report("-二三", 8, :unclear_number),
    report("-5", 21, :no_counter),
  ]

  (numeral, reason) = each(
    ("−数十", Reason.unclear_number),
    ("-○千", Reason.unclear_number),
    ("-1/2", Reason.unclear_number),
    ("-1垓", Reason.number_too_large),
    ("－3", Reason.no_reading("つ")),
  )

  expect reports("{numeral}つ") == [report(numeral, 0, reason)]
}

test "no other mark is a sign, and nor is one that stands apart" {
  text = "- 5度と+5度とカラー5本と▲5円"
  expect spoken(text) == "- ごどと+ごどとカラーごほんと▲ごえん"
  expect numbers_in(text) == List.filled(4, Number { whole: 5 })
  expect spoken("マイナス5度と--5度と-") == "マイナスごどと-マイナスごどと-"
}

expect spoken("今月-1日と今月1日", ["今月"]) == "今月マイナスいちにちと今月ついたち"

test "an ordinary word keeps its numeral after a mark, and keeps a mark that's in it" {
  expect spoken("-一緒に-十分、A-3本、-1", ["一緒", "十分", "A-", "-1"])
    == "-一緒に-十分、A-さんぼん、-1"
  expect reports(each("5〜-一部", "5-1"), ["一部", "-1"]) == [report("5", 0, :no_counter)]
}

test "an ordinary word gives way to a longer negative number" {
  expect spoken("-12度と-1〜3度と-八百二人と-十分の一", ["-", "-1", "八百", "十分"])
    == "マイナスじゅうにどとマイナスいちどからさんどとマイナスはっぴゃくににんとマイナスじゅうぶんのいち"
}

test "each end of a range has its own sign" {
  text = "-5〜3度と3〜-五度と−10〜−2本"
  expect spoken(text)
    == "マイナスごどからさんどとさんどからマイナスごどとマイナスじゅっぽんからマイナスにほん"

  ranges = read_text(text).ranges()
  expect ranges.map(range => (range.start, range.first.number, range.second.number)) == [
    (0, minus(5), Number { whole: 3 }),
    (12, Number { whole: 3 }, minus(5)),
    (26, minus(10), minus(2)),
  ]

  expect ranges[2].first == Frozen.of(Term {
    written: "−10",
    number: minus(10),
    kana: "マイナスじゅっぽん",
    alternatives: ["マイナスじっぽん"],
  })
}

test "a first end that borrows a unit keeps its own sign" {
  expect spoken("-3〜5万円と-3〜-5万円と3〜-5万円")
    == "マイナスさんまんえんからごまんえんとマイナスさんまんえんからマイナスごまんえんとさんまんえんからマイナスごまんえん"
  expect spoken("-5万〜-3万円と-五〜二十度")
    == "マイナスごまんえんからマイナスさんまんえんとマイナスごどからにじゅうど"
}

test "a range with a sign is unclear if its first end may share a unit or a place" {
  numbers = each("-5〜-3万", "-5〜3万", "5〜-3万", "-1〜1万", "-5000〜1万", "-5〜-3千", "-5〜3千万")
  expect reports("{numbers}円") == [report(numbers, 0, :unclear_number)]
}

test "a fraction's sign stays with the number that it's written before" {
  text = "-3分の1と3分の-2人と3分の-1"
  expect spoken(text) == "マイナスさんぶんのいちとさんぶんのマイナスににんとさんぶんのマイナスいち"
  expect read_text(text).fractions().map(it => (it.denominator.number, it.numerator.number)) == [
    (minus(3), Number { whole: 1 }),
    (Number { whole: 3 }, minus(2)),
    (Number { whole: 3 }, minus(1)),
  ]
}

test "joined numbers that can't be read are one report, with their signs" {
  (numbers, after, reason) = each(
    ("-5〜-3", "頭", Reason.unknown_counter("頭")),
    ("5〜-3", "。", Reason.no_counter),
    ("-1〜-2〜-3", "度", Reason.unclear_number),
    ("-二〜三十", "度", Reason.unclear_number),
    ("2分の-3", "本", Reason.unclear_number),
  )

  expect reports(numbers + after) == [report(numbers, 0, reason)]
}

fn with_minus(readings: [Text]) -> List<Text> { readings.map(reading => "マイナス" + reading) }

// The first piece of an unsigned text, as it should be once a sign is put before it.
fn signed(sign: Str, piece: Piece) -> Piece {
  match piece {
    :amount(amount) => :amount(Amount {
      ..amount,
      written: sign + amount.written,
      number: Number { ..amount.number, is_negative: true },
      kana: "マイナス" + amount.kana,
      alternatives: with_minus(amount.alternatives),
    })
    :unread(unread) => :unread(Unread { ..unread, written: sign + unread.written })
    else => panic("{piece.written()} isn't one number")
  }
}

test "any number is read or reported as it is without its sign, however both are written" (
  whole: Whole,
  decimals: List<Digit>,
) {
  known = reader()
  after = each("本", "つ", "頭")
  for numeral in all_spellings(whole, decimals) + rough_spellings(whole).first_items(4) {
    unsigned = known.read(numeral + after).pieces[0]
    for sign in ["-", "−", "－"] {
      expect known.read(sign + numeral + after).pieces[0] == signed(sign, unsigned)
    }
  }
}

fn numbers_of(piece: Piece) -> List<Number> {
  match piece {
    :amount(amount) => [amount.number]
    :range(range) => [range.first.number, range.second.number]
    :fraction(fraction) => [fraction.denominator.number, fraction.numerator.number]
    :plain(_) | :unread(_) => []
  }
}

test "any pair with a sign is one piece, whose numbers differ only by their signs" (
  first: Whole,
  second: Whole,
  spelling: u8,
) {
  known = reader()
  (from, to) = (spellings(first)[Int(spelling) % 8], spellings(second)[Int(spelling) / 32])
  (before, between) = each(("-", ""), ("", "−"), ("－", "-"))
  mark = each("〜", "分の")
  numerals = before + from + mark + between + to
  piece = known.read("{numerals}円").pieces[0]
  if piece is :unread(unread) {
    expect unread == report(numerals, 0, :unclear_number)
    return
  }

  unsigned = numbers_of(known.read("{from}{mark}{to}円").pieces[0])
  expect numbers_of(piece) == [
    Number { ..unsigned[0], is_negative: not before.is_empty() },
    Number { ..unsigned[1], is_negative: not between.is_empty() },
  ]
}

// Each mark before a numeral is spoken, reported or a hyphen after a number, and none is made up.
fn expect_signs_kept(known: Reader, text: Str) {
  reading = known.read(text)
  var count = 0
  for at, piece in reading.pieces {
    count += numbers_of(piece).count(number => number.is_negative)
    if piece is not :plain(_) | :unread(_) {
      expect numbers_of(piece).count(number => number.is_negative) == piece.written().count("-")
    }

    if piece is :plain(plain) and plain.ends_with("-") {
      next = reading.pieces.get(at + 1) else continue
      expect next is not :plain(_)
      expect next.written().starts_with("-") or (plain == "-" and at > 0)
    }
  }

  expect reading.text().count("マイナス") == count
}

fn expect_longer_texts(known: Reader, text: Str, more: Int) {
  expect_signs_kept(known, text)
  if more == 0 { return }
  for part in ["-", "3", "十分", "の", "一", "〜", "度"] {
    expect_longer_texts(known, text + part, more - 1)
  }
}

test "no short text loses a sign or gains one" {
  expect_longer_texts(Reader([Counter("度", "ど", :plain)], ordinary_words: ["十分", "一"]), "", 6)
}
