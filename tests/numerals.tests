// The ways to write one number, which all have to read the same.

import josushi { Amount, Counter, Digit, Number, Reader, Whole }
import /src/scribe { all_spellings, fully_formal, rare_spellings, spellings }
import ./helpers {
  counters, expect_all_left, numbers_in, reader, regular_reader, report, reports, spoken,
}

fn expect_spellings_agree(known: Reader, all: [Counter], whole: Whole) {
  for spelling in spellings(whole) {
    for word in all {
      amounts = known.read("約{spelling}{word.written}です").amounts()
      expect amounts.flat_map(amount => [amount.kana] + amount.alternatives) == word.readings(whole)
    }
  }
}

test "a small amount reads the same however it's written" {
  all = counters()
  known = Reader(all)
  for whole in 0..130 { expect_spellings_agree(known, all, whole) }
}

test "any amount reads the same however it's written" (whole: Whole) {
  expect_spellings_agree(reader(), counters(), whole)
}

fn expect_decimal_spellings_agree(whole: Whole, decimals: [Digit]) {
  rods = Counter("本", "ほん", :h_to_b)
  known = Reader([rods])
  readings = rods.decimal_readings(whole, decimals)
  for spelling in all_spellings(whole, decimals) {
    expect known.read("{spelling}本").pieces == [
      :amount(Amount {
        start: 0,
        written: "{spelling}本",
        number: Number { whole, decimals },
        counter: "本",
        kana: readings[0],
        alternatives: copy readings[1..],
      }),
    ]
  }
}

test "a small decimal reads the same however it's written" {
  for whole in 0..130 { expect_decimal_spellings_agree(whole, [0, 5]) }
}

test "any decimal reads the same however it's written" (whole: Whole, decimals: List<Digit>) {
  expect_decimal_spellings_agree(whole, decimals)
}

test "any whole number reads the same with its point moved, as 12500 and 1.25万 do" (whole: Whole) {
  expect_decimal_spellings_agree(whole, [])
}

test "the older forms of numerals are read with the rest of their number" {
  expect spoken("金貳拾円") == "金にじゅうえん"
  expect spoken("壹萬參阡円") == "いちまんさんぜんえん"
  expect spoken("卌五人と丗一日") == "よんじゅうごにんとさんじゅういちにち"
}

// Text that's copied from a PDF often has these.
test "a radical that looks like a numeral is read as one" {
  expect spoken("\u{2f06}十本と\u{2f17}五本") == "にじゅっぽんとじゅうごほん"
}

test "a formal digit that's also a word is only part of a number before a formal place" {
  expect reports("金陸拾円") == [report("陸拾", 3, :unclear_number)]
  expect spoken("北陸十人と上陸三日") == "北陸じゅうにんと上陸みっか"
}

test "any number is read in the rarer forms of its numerals" (whole: Whole) {
  for numeral in rare_spellings(whole) {
    expect numbers_in("約{numeral}円です") == [Number { whole }]
  }
}

test "a number in formal numerals is never read as another" (whole: Whole) {
  numeral = fully_formal(whole)
  has_word = numeral.char_list().any(c => c is '肆' | '陸' | '漆' | '捌' | '玖')
  expect numbers_in("約{numeral}円です") == if has_word { [] } else { [Number { whole }] }
}

test "no part of a number that has 垓 is read" {
  numeral = each("1垓2京", "一垓五千", "1.5垓")
  expect reports("{numeral}円") == [report(numeral, 0, :number_too_large)]
}

test "no part of any number past 京 is read" (whole: Whole) {
  count = each("1", "三百")
  for spelling in spellings(whole) { expect_all_left("{count}垓{spelling}") }
}

test "a sign that stands for a number is plain text" {
  text = "½本と①本とⅢ度"
  expect regular_reader().read(text).pieces == [:plain(text)]
}
