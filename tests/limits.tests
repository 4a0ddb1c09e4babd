// Spellings that may be read as an amount that wasn't meant.

import josushi { Counter, Reader }
import ./helpers { counters }

test "the spellings that README.md gives as limits come out as it says" {
  (text, said) = each(
    ("ウン十万円", "ウンじゅうまんえん"),
    ("××千円", "××せんえん"),
    ("1万,500円", "1万,ごひゃくえん"),
    (".5円", ".ごえん"),
    ("二〇27年", "二〇にじゅうななねん"),
    ("10^3個", "10^さんこ"),
    ("1点5本", "1点ごほん"),
    ("二点五千万円", "二点ごせんまんえん"),
    ("一点五本", "いってんごほん"),
    ("第一二回", "第一にかい"),
    ("第一○五回", "第一○ごかい"),
    ("1m2,000円", "いちへいべい,ぜろえん"),
    ("人参三本", "人さんじゅうさんぼん"),
    ("1〜10万円", "いちまんえんからじゅうまんえん"),
    ("十二〜三人", "じゅうににんからさんにん"),
    ("1億2000〜3000万円", "いちおくにせんえんからさんぜんまんえん"),
    ("30分の2回戦", "さんじゅうぶんのにかい戦"),
    ("9時過ぎ-18時", "くじ過ぎマイナスじゅうはちじ"),
    ("3頭-5本", "3頭マイナスごほん"),
    ("-3本", "マイナスさんぼん"),
    ("500円-300円", "ごひゃくえん-さんびゃくえん"),
    ("均一-5円", "均一-ごえん"),
    ("-約5円", "-約ごえん"),
    ("-.5円", "-.ごえん"),
    ("-1時間30分", "マイナスいちじかんさんじゅっぷん"),
    ("-3〜5円", "マイナスさんえんからごえん"),
    ("1/-2個", "1/マイナスにこ"),
    ("ニ千円", "ニせんえん"),
    ("ハ百円", "ハひゃくえん"),
    ("\u{f9d1}十人", "\u{f9d1}じゅうにん"),
    ("二十 五円", "二十 ごえん"),
    ("数 千円", "数 せんえん"),
    ("1万 ○五円", "1万 ○ごえん"),
    ("二十四、五歳", "二十四、ごさい"),
    ("一〇〇、二〇〇円", "じゅうまんにひゃくえん"),
    ("12.000円", "じゅうにてんぜろぜろぜろえん"),
    ("R5.4月", "Rごてんよんがつ"),
    ("1時間半", "いちじかん半"),
    ("1と2分の1個", "1とにぶんのいっこ"),
    ("10m3", "じゅうメートル3"),
    ("5m/s", "ごメートル/s"),
    ("2027千歳", "にひゃくにまんななせんさい"),
    ("4〜500円", "よえんからごひゃくえん"),
    ("8000〜1億円", "はっせんえんからいちおくえん"),
    ("1000〜800万円", "せんえんからはっぴゃくまんえん"),
    ("9時 30〜10時", "くじ さんじゅうじからじゅうじ"),
    ("12月28〜2027年", "じゅうにがつにじゅうはちねんからにせんにじゅうななねん"),
    ("1時30分の5分前", "いちじさんじゅうぶんのごふん前"),
    ("3分の 1本", "さんぷんの いっぽん"),
    ("数分の 1本", "数分の いっぽん"),
    ("5度(月)-3度", "ごど(月)-さんど"),
    ("1/9-3度", "1/9-さんど"),
    ("10分-3分の1", "じゅっぷん-さんぶんのいち"),
  )

  result = Reader(counters() + [Counter("m2", "へいべい", :plain)], ordinary_words: [
    "第一", "千歳",
  ]).read(text)
  expect result.text() == said
  expect result.unread().all(unread => unread.reason != :unclear_number)
}
