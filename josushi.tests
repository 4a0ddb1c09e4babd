import unicode
import ./tests/helpers { counters, read_text, reader, reasons, report, spoken }

expect read_text("").pieces.is_empty()
expect spoken("猫が3匹と学生が二人、東京六日目。") == "猫がさんびきと学生がふたり、東京ろくにち目。"
expect spoken("12人と十二人と1万2人") == "じゅうににんとじゅうににんといちまんににん"
expect spoken("20日、24日、120日") == "はつか、にじゅうよっか、ひゃくにじゅうにち"
expect spoken("0時05分から19時30分") == "れいじごふんからじゅうくじさんじゅっぷん"
expect spoken("一人一人に2つ") == "ひとりひとりにふたつ"

test "an amount has its place, its parts and its alternatives" {
  expect read_text("瓶が十本。").pieces == [
    :plain("瓶が"),
    :amount(Amount {
      start: 6,
      written: "十本",
      number: Number { whole: 10 },
      counter: "本",
      kana: "じゅっぽん",
      alternatives: ["じっぽん"],
    }),
    :plain("。"),
  ]
}

test "a decimal is read whole, in digits or kanji" {
  expect spoken(each("1.5本", "１．５本", "一点五本")) == "いってんごほん"
  expect spoken(each("1.5万円", "一．五万円", "15000円")) == "いちまんごせんえん"
  expect spoken("1.2人") == "いってんににん"
  expect read_text("12.05m").amounts()[0].number == Number { whole: 12, decimals: [0, 5] }
}

test "the longest counter wins" { expect spoken("4時と4時間") == "よじとよじかん" }

test "a counter isn't cut out of a longer word in katakana or Latin letters" {
  expect spoken("3mと1トンを6ヶ月") == "さんメートルといっトンをろっかげつ"
  expect read_text("3mgと1トンネル").text() == "3mgと1トンネル"
}

// Every letter in Unicode's two blocks of Greek, and the signs that stand for a letter in a unit.
fn unit_letters() -> List<Char> {
  var letters: List<Char> = ['ℓ', '\u{b5}', '\u{2126}', '\u{212b}', '\u{c5}']
  for (from, to) in [(0x370, 0x3e1), (0x3f0, 0x3ff), (0x1f00, 0x1fff)] {
    for code in from..=to {
      if Char.of(u32(code)) is some(c) and unicode.is_letter(c) { letters.push(c) }
    }
  }

  letters
}

test "a unit in any letters is reported whole, unless all of it is a counter" {
  (start, end) = (each("m", "km", "Ｗ", "m²"), each("", "cm"))
  numbers = each("5", "2〜3", "2分の1")
  short = Counter(start, "メートル", :plain)
  for letter in unit_letters() + ['l', 'G', 'ｇ'] {
    unit = "{start}{letter}{end}"
    expect Reader([short]).read("{numbers}{unit}の").pieces
      == [:unread(report(numbers, 0, :unknown_counter(unit))), :plain("{unit}の")]

    known = Reader([short, Counter(unit, "リットル", :plain)])
    expect known.read("{numbers}{unit}の").text().ends_with("リットルの")
  }
}

test "a unit with a power is a counter of its own" {
  expect reasons("50m²と3m³") == [:unknown_counter("m²"), :unknown_counter("m³")]
  known = Reader(counters() + [Counter("m²", "へいべい", :plain)])
  expect known.read("50m²と3m").text() == "ごじゅうへいべいとさんメートル"
}

test "an unknown counter is left unchanged and reported, and the rest is still read" {
  result = read_text("馬3頭と犬1匹")
  expect result.text() == "馬3頭と犬いっぴき"
  expect result.unread() == [report("3", 3, :unknown_counter("頭"))]
  expect "{result.unread()[0]}" == "3 at byte 3 has the unknown counter 頭"
}

test "each number that's left says why" {
  expect reasons("三頭二羽") == [:unknown_counter("頭"), :unknown_counter("羽")]
  expect reasons("5キロ走る、3mgと20%")
    == [:unknown_counter("キロ"), :unknown_counter("mg"), :unknown_counter("%")]
  expect reasons(each("42", "42。", "42は", "42 本")) == [:no_counter]
  expect reasons("12つ") == [:no_reading("つ")]
  expect reasons(each("1/2本", "二三人", "何百本", "数万人")) == [:unclear_number]
  expect reasons("1{"0".repeat(20)}円") == [:number_too_large]
}

test "each report can be shown" {
  expect read_text("42、12つ、1/2本、10000京円").unread().map(unread => "{unread}") == [
    "42 at byte 0 has no counter",
    "12 at byte 5 has no reading with つ",
    "1/2 at byte 13 isn't clearly one number",
    "10000京 at byte 22 is too large to say",
  ]
}

test "a zero after an ordinary word's last digit makes its number unclear" {
  expect reader(["第一"]).read("第一〇回").pieces
    == [:plain("第一"), :unread(report("〇", 6, :unclear_number)), :plain("回")]

  result = reader(["A4"]).read("A400円とA4 300円")
  expect result.text() == "A400円とA4 さんびゃくえん"
  expect result.unread() == [report("00", 2, :unclear_number)]

  (word, numeral) = each(
    ("持参", "零"),
    ("第一", "〇五"),
    ("Ａ４", "0.5"),
    ("A4", "０"),
    ("A4", "0" + "9".repeat(21)),
  )
  expect reader([word]).read("約{word}{numeral}円").pieces
    == [:plain("約{word}"), :unread(report(numeral, 3 + word.size, :unclear_number)), :plain("円")]
}

test "a zero after an ordinary word is still reported for a missing or unknown counter" {
  expect reader(["第一"]).read("第一〇。第一〇頭").unread()
    == [report("〇", 6, :no_counter), report("〇", 18, :unknown_counter("頭"))]
}

test "any other number after an ordinary word is read, and so is a zero after anything else" {
  expect reader().read("第一〇回").text() == "第じゅっかい"

  (text, said) = each(
    ("持参三本", "持参さんぼん"),
    ("A430円", "A4さんじゅうえん"),
    ("第一0回", "第一ぜろかい"),
    ("A4〇円", "A4ぜろえん"),
    ("A4 0円", "A4 ぜろえん"),
    ("第一は〇円", "第一はぜろえん"),
    ("第十〇円", "第十ぜろえん"),
    ("○〇円", "○ぜろえん"),
  )

  result = reader(["持参", "第一", "第十", "A4"]).read(text)
  expect result.text() == said
  expect result.unread().is_empty()
}

test "the spellings that README.md gives as limits come out as it says" {
  (text, said) = each(
    ("ウン十万円", "ウンじゅうまんえん"),
    ("××千円", "××せんえん"),
    ("1万,500円", "1万,ごひゃくえん"),
    (".5円", ".ごえん"),
    ("二〇27年", "二〇にじゅうななねん"),
    ("10^3個", "10^さんこ"),
    ("1点5本", "1点ごほん"),
    ("二点五千万円", "二点ごせんまんえん"),
    ("一点五本", "いってんごほん"),
    ("第一二回", "第一にかい"),
    ("第一○五回", "第一○ごかい"),
    ("1m2,000円", "いちへいべい,ぜろえん"),
    ("人参三本", "人さんじゅうさんぼん"),
    ("1〜10万円", "いちまんえんからじゅうまんえん"),
    ("十二〜三人", "じゅうににんからさんにん"),
    ("1億2000〜3000万円", "いちおくにせんえんからさんぜんまんえん"),
    ("30分の2回戦", "さんじゅうぶんのにかい戦"),
    ("9時過ぎ-18時", "くじ過ぎマイナスじゅうはちじ"),
    ("3頭-5本", "3頭マイナスごほん"),
    ("-3本", "マイナスさんぼん"),
    ("500円-300円", "ごひゃくえん-さんびゃくえん"),
    ("均一-5円", "均一-ごえん"),
    ("-約5円", "-約ごえん"),
    ("-.5円", "-.ごえん"),
    ("-1時間30分", "マイナスいちじかんさんじゅっぷん"),
    ("-3〜5円", "マイナスさんえんからごえん"),
    ("1/-2個", "1/マイナスにこ"),
    ("ニ千円", "ニせんえん"),
    ("ハ百円", "ハひゃくえん"),
    ("\u{f9d1}十人", "\u{f9d1}じゅうにん"),
    ("二十 五円", "二十 ごえん"),
    ("数 千円", "数 せんえん"),
    ("1万 ○五円", "1万 ○ごえん"),
    ("二十四、五歳", "二十四、ごさい"),
    ("一〇〇、二〇〇円", "じゅうまんにひゃくえん"),
    ("12.000円", "じゅうにてんぜろぜろぜろえん"),
    ("R5.4月", "Rごてんよんがつ"),
    ("1時間半", "いちじかん半"),
    ("1と2分の1個", "1とにぶんのいっこ"),
    ("10m3", "じゅうメートル3"),
    ("5m/s", "ごメートル/s"),
    ("2027千歳", "にひゃくにまんななせんさい"),
    ("4〜500円", "よえんからごひゃくえん"),
    ("8000〜1億円", "はっせんえんからいちおくえん"),
    ("1000〜800万円", "せんえんからはっぴゃくまんえん"),
    ("9時 30〜10時", "くじ さんじゅうじからじゅうじ"),
    ("12月28〜2027年", "じゅうにがつにじゅうはちねんからにせんにじゅうななねん"),
    ("1時30分の5分前", "いちじさんじゅうぶんのごふん前"),
    ("3分の 1本", "さんぷんの いっぽん"),
    ("数分の 1本", "数分の いっぽん"),
    ("5度(月)-3度", "ごど(月)-さんど"),
    ("1/9-3度", "1/9-さんど"),
    ("10分-3分の1", "じゅっぷん-さんぶんのいち"),
  )

  result = Reader(counters() + [Counter("m2", "へいべい", :plain)], ordinary_words: [
    "第一", "千歳",
  ]).read(text)
  expect result.text() == said
  expect result.unread().all(unread => unread.reason != :unclear_number)
}

test "a mark before a range is in doubt, even after the same counter" {
  result = read_text("1本-2〜3本")
  expect result.text() == "いっぽん-2〜3本"
    and result.unread() == [report("-2〜3", 4, :unclear_number)]
}

expect spoken("α-3本") == "αマイナスさんぼん"

test "a counter doesn't take the first digit of the next number" {
  lengths = [Counter("m2", "へいべい", :plain), Counter("cm", "センチ", :s)]
  expect Reader(counters() + lengths).read("1m20cm").text() == "いちメートルにじゅっセンチ"
  expect Reader(lengths).read("1m20cm").text() == "1mにじゅっセンチ"
}

test "an ordinary word isn't taken for an amount" {
  known = reader(["統一", "三日月", "十分", "持参", "一緒"])
  text = "統一本部で一緒に三日月を十分に見た"
  expect known.read(text).pieces == [:plain(text)]
  expect known.read("持参三本、十三日、二十分").text()
    == "持参さんぼん、じゅうさんにち、にじゅっぷん"
}

test "a counter isn't cut out of an ordinary word" {
  result = reader(["本部"]).read("3本部に3本")
  expect result.text() == "3本部にさんぼん"
  expect result.unread().map(unread => unread.reason) == [:unknown_counter("本部")]
}

test "an ordinary word doesn't cut a longer amount short" {
  all = counters() + [Counter("分間", "ふんかん", :h_to_p)]
  known = Reader(all, ordinary_words: ["十分", "八百", ""])
  expect known.read("十分間で八百二人").text() == "じゅっぷんかんではっぴゃくににん"
}

test "counters that would clash are refused" {
  expect Reader([Counter("階", "かい", :k), Counter("階", "かい", :k_to_g)]) fails InvalidCounter {
    counter: "階",
    fault: :repeated_counter,
  }

  expect Reader([Counter("万円", "まんえん", :plain)]) fails InvalidCounter {
    counter: "万円",
    fault: :begins_with_numeral,
  }
}
