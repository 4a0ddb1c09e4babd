// Which counter is found after a number.

import josushi { Counter, InvalidCounter, Reader }
import unicode
import ./helpers { counters, read_text, reasons, regular_reader, report, spoken }

test "the longest counter wins" { expect spoken("4時と4時間") == "よじとよじかん" }

test "a counter isn't cut out of a longer word in katakana or Latin letters" {
  expect spoken("3mと1トンを6ヶ月") == "さんメートルといっトンをろっかげつ"
  expect read_text("3mgと1トンネル").text() == "3mgと1トンネル"
}

test "a counter doesn't take the first digit of the next number" {
  lengths = [Counter("m2", "へいべい", :plain), Counter("cm", "センチ", :s)]
  expect Reader(counters() + lengths).read("1m20cm").text() == "いちメートルにじゅっセンチ"
  expect Reader(lengths).read("1m20cm").text() == "1mにじゅっセンチ"
}

test "the digit of a counter is a number of its own after a number that's left" {
  reading = regular_reader().read("1 000m2と1000m2")
  expect reading.text() == "1 000m2とせんへいべい"
  expect reading.unread() == [report("1 000", 0, :unclear_number), report("2", 6, :no_counter)]
}

test "millilitres and milliohms aren't metres" {
  reading = read_text("水500mℓと5mΩと5m走")
  expect reading.text() == "水500mℓと5mΩとごメートル走"
  expect reading.unread()
    == [report("500", 3, :unknown_counter("mℓ")), report("5", 13, :unknown_counter("mΩ"))]
}

test "millilitres are read if they're a counter" {
  known = Reader(counters() + [Counter("mℓ", "ミリリットル", :plain)])
  expect known.read("水500mℓ").text() == "水ごひゃくミリリットル"
}

test "a counter in Greek letters fits before anything, and a number is read by its value" {
  reading = regular_reader().read("5Ωmと120百万円と一千円")
  expect reading.text() == "ごオームmといちおくにせんまんえんとせんえん"
  expect reading.unread().is_empty()
}

test "a unit with a power is a counter of its own" {
  expect reasons("50m²と3m³") == [:unknown_counter("m²"), :unknown_counter("m³")]
  known = Reader(counters() + [Counter("m²", "へいべい", :plain)])
  expect known.read("50m²と3m").text() == "ごじゅうへいべいとさんメートル"
}

// Every letter in Unicode's two blocks of Greek, and the signs that stand for a letter in a unit.
fn unit_letters() -> List<Char> {
  var letters: List<Char> = ['ℓ', '\u{b5}', '\u{2126}', '\u{212b}', '\u{c5}']
  for (from, to) in [(0x370, 0x3e1), (0x3f0, 0x3ff), (0x1f00, 0x1fff)] {
    for code in from..=to {
      if Char.of(u32(code)) is some(c) and unicode.is_letter(c) { letters.push(c) }
    }
  }

  letters
}

test "a unit in any letters is reported whole, unless all of it is a counter" {
  (start, end) = (each("m", "km", "Ｗ", "m²"), each("", "cm"))
  numbers = each("5", "2〜3", "2分の1")
  short = Counter(start, "メートル", :plain)
  for letter in unit_letters() + ['l', 'G', 'ｇ'] {
    unit = "{start}{letter}{end}"
    expect Reader([short]).read("{numbers}{unit}の").pieces
      == [:unread(report(numbers, 0, :unknown_counter(unit))), :plain("{unit}の")]

    known = Reader([short, Counter(unit, "リットル", :plain)])
    expect known.read("{numbers}{unit}の").text().ends_with("リットルの")
  }
}

test "counters that would clash are refused" {
  expect Reader([Counter("階", "かい", :k), Counter("階", "かい", :k_to_g)]) fails InvalidCounter {
    counter: "階",
    fault: :repeated_counter,
  }

  expect Reader([Counter("万円", "まんえん", :plain)]) fails InvalidCounter {
    counter: "万円",
    fault: :begins_with_numeral,
  }
}
