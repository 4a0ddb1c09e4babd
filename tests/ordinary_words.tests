// Words that only look like an amount or a counter, and the numbers that follow them.

import josushi { Counter, Reader }
import ./helpers { counters, reader, report }

test "an ordinary word isn't taken for an amount" {
  known = reader(["統一", "三日月", "十分", "持参", "一緒"])
  text = "統一本部で一緒に三日月を十分に見た"
  expect known.read(text).pieces == [:plain(text)]
  expect known.read("持参三本、十三日、二十分").text()
    == "持参さんぼん、じゅうさんにち、にじゅっぷん"
}

test "a counter isn't cut out of an ordinary word" {
  result = reader(["本部"]).read("3本部に3本")
  expect result.text() == "3本部にさんぼん"
  expect result.unread().map(unread => unread.reason) == [:unknown_counter("本部")]
}

test "an ordinary word doesn't cut a longer amount short" {
  all = counters() + [Counter("分間", "ふんかん", :h_to_p)]
  known = Reader(all, ordinary_words: ["十分", "八百", ""])
  expect known.read("十分間で八百二人").text() == "じゅっぷんかんではっぴゃくににん"
}

test "a zero after an ordinary word's last digit makes its number unclear" {
  expect reader(["第一"]).read("第一〇回").pieces
    == [:plain("第一"), :unread(report("〇", 6, :unclear_number)), :plain("回")]

  result = reader(["A4"]).read("A400円とA4 300円")
  expect result.text() == "A400円とA4 さんびゃくえん"
  expect result.unread() == [report("00", 2, :unclear_number)]

  (word, numeral) = each(
    ("持参", "零"),
    ("第一", "〇五"),
    ("Ａ４", "0.5"),
    ("A4", "０"),
    ("A4", "0" + "9".repeat(21)),
  )
  expect reader([word]).read("約{word}{numeral}円").pieces
    == [:plain("約{word}"), :unread(report(numeral, 3 + word.size, :unclear_number)), :plain("円")]
}

test "a zero after an ordinary word is still reported for a missing or unknown counter" {
  expect reader(["第一"]).read("第一〇。第一〇頭").unread()
    == [report("〇", 6, :no_counter), report("〇", 18, :unknown_counter("頭"))]
}

test "any other number after an ordinary word is read, and so is a zero after anything else" {
  expect reader().read("第一〇回").text() == "第じゅっかい"

  (text, said) = each(
    ("持参三本", "持参さんぼん"),
    ("A430円", "A4さんじゅうえん"),
    ("第一0回", "第一ぜろかい"),
    ("A4〇円", "A4ぜろえん"),
    ("A4 0円", "A4 ぜろえん"),
    ("第一は〇円", "第一はぜろえん"),
    ("第十〇円", "第十ぜろえん"),
    ("○〇円", "○ぜろえん"),
  )

  result = reader(["持参", "第一", "第十", "A4"]).read(text)
  expect result.text() == said
  expect result.unread().is_empty()
}
