// Says a number, group by group.

import ./kana { has_only_kana }
import ./number { Digit, GroupValue, Number, Place, Unit, Whole }
import ./sound { Sound, Word }

// One way to say a number. Its last word is kept apart, since what follows may change it.
pub type Phrase { pub readonly lead: Text = "", pub readonly last: Word }
  claim has_only_kana(@lead)

pub fn Phrase.kana(self) -> Text {
  claim has_only_kana(result)

  proof sound.is_kana(@last)
  @lead + @last.kana
}

const digit_words: [Word; 10] = [:zero, :ichi, :ni, :san, :yon, :go, :roku, :nana, :hachi, :kyu]

// The one word that says a number up to ten.
pub fn word_for(small: Int) -> Word {
  require 0 <= small <= 10

  if small == 10 { :ju } else { digit_words[small] }
}

// The accepted ways to say a whole number, the usual one first.
pub fn say_whole(whole: Whole) -> List<Phrase> {
  claim result.size > 0

  if whole == 0 { return [Phrase { last: :zero }, Phrase { last: :rei }] }

  var ways = List<Phrase>()
  for unit in Unit.all {
    group = number.group_at(whole, unit)
    if group > 0 { ways = continued(ways, say_group(group, unit)) }
  }

  ways
}

// The accepted readings of a whole number that no word changes, the usual one first.
pub fn bare_readings(whole: Whole) -> List<Text> {
  claim result.size > 0
  claim every reading in result { reading.size > 0 and has_only_kana(reading) }

  say_whole(whole).map(way => way.kana())
}

// Puts the number's sign, if it has one, before each of its readings. No sound changes between
// them.
pub fn with_sign(number: Number, take readings: List<Text>) -> List<Text> {
  claim result.size == readings.size
  claim if every reading in readings { reading.size > 0 and has_only_kana(reading) } {
    every reading in result { reading.size > 0 and has_only_kana(reading) }
  }

  if number.is_negative { readings.map(reading => "マイナス" + reading) } else { readings }
}

// The accepted ways to say a number with a decimal point. The digits after it are said one by one.
pub fn say_decimal(whole: Whole, decimals: [Digit]) -> List<Phrase> {
  require not decimals.is_empty()

  claim result.size > 0

  var before = say_whole(whole)
  if whole == 0 { before.reverse() }  // 0 is usually ぜろ, but 0.5 is usually れいてんご.

  last = decimals.size - 1
  var lead = ""
  for digit in decimals[..last] {
    proof sound.is_kana(digit_words[digit])
    lead.add(digit_words[digit].kana)
  }

  after = Phrase { lead, last: digit_words[decimals[last]] }
  continued(joined(before, :point, :t), [after])
}

fn say_group(group: GroupValue, unit: Unit) -> List<Phrase> {
  claim if group > 0 { result.size > 0 }

  var ways = List<Phrase>()
  for place in Place.all {
    digit = number.digit_at(group, place)
    if digit > 0 { ways = continued(ways, say_place(place, digit)) }
  }

  // 1000 is usually せん, but 1000万 is usually いっせんまん.
  if group == 1000 and unit != :ones { ways.reverse() }

  match unit {
    :kei => joined(ways, :kei, :k)
    :cho => joined(ways, :cho, :t)
    :oku => joined(ways, :oku, :plain)
    :man => joined(ways, :man, :plain)
    :ones => ways
  }
}

table say_place(place: Place, digit: Digit) -> List<Phrase> {
  :thousands | 1 => [Phrase { last: :sen }, Phrase { lead: "いっ", last: :sen }]
  :thousands | 3 => [Phrase { lead: "さん", last: :zen }]
  :thousands | 8 => [Phrase { lead: "はっ", last: :sen }]
  :thousands | _ => [Phrase { lead: digit_words[digit].kana, last: :sen }]
  :hundreds  | 1 => [Phrase { last: :hyaku }]
  :hundreds  | 3 => [Phrase { lead: "さん", last: :byaku }]
  :hundreds  | 6 => [Phrase { lead: "ろっ", last: :pyaku }]
  :hundreds  | 8 => [Phrase { lead: "はっ", last: :pyaku }]
  :hundreds  | _ => [Phrase { lead: digit_words[digit].kana, last: :hyaku }]
  :tens      | 1 => [Phrase { last: :ju }]
  :tens      | _ => [Phrase { lead: digit_words[digit].kana, last: :ju }]
  :ones      | _ => [Phrase { last: digit_words[digit] }]
}

// Follows each way of saying the start, if anything has been said yet, with each way of saying the
// rest. No sound changes between them.
fn continued(starts: [Phrase], rests: [Phrase]) -> List<Phrase> {
  claim if rests.size > 0 { result.size > 0 }

  if starts.is_empty() { return copy rests }
  starts.flat_map(start => rests.map(rest => Phrase {
    lead: start.kana() + rest.lead,
    last: rest.last,
  }))
}

// Follows each way with a word that may clip it, as 兆 does in いっちょう.
fn joined(ways: [Phrase], next: Word, class: Sound) -> List<Phrase> {
  claim if ways.size > 0 { result.size > 0 }

  ways.flat_map(way => {
    sound.join(way.last, next.kana, class)
      .map(pair => Phrase { lead: way.lead + pair.first, last: next })
  })
}
