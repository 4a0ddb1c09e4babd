import system { FakeStdout }

test "分の is a fraction between two numbers, and minutes anywhere else" {
  reading = Reader(everyday_counters()).read("10分の休憩と3分の1")
  expect reading.text() == "じゅっぷんの休憩とさんぶんのいち" and reading.unread().is_empty()
}

test "the demo reads its sample, and lists what it found" {
  var stdout = FakeStdout.new()
  with Console = edit stdout { show(Reader(everyday_counters()), sample) }
  expect stdout.out.utf8_lossy().lines() == [
    "しがつはつか、学生ふたりと先生じゅうににんが鉛筆をさんびゃっぽんと卵をじゅっこ買い、馬を3頭見た。",
    "  四月: しがつ",
    "  二十日: はつか",
    "  2人: ふたり",
    "  12人: じゅうににん",
    "  300本: さんびゃっぽん",
    "  10個: じゅっこ or じっこ",
    "  left unchanged: 3 at byte 89 has the unknown counter 頭見",
  ]
}

test "the demo reads dates, ranges and fractions" {
  var stdout = FakeStdout.new()
  reader = Reader(everyday_counters(), ordinary_words)
  with Console = edit stdout { show(reader, "4月1日と来月1日に3〜10分、3分の1以上") }
  expect stdout.out.utf8_lossy().lines() == [
    "しがつついたちと来月ついたちにさんぷんからじゅっぷん、さんぶんのいち以上",
    "  4月: しがつ",
    "  1日: ついたち",
    "  1日: ついたち",
    "  3〜10分: from さんぷん to じゅっぷん or じっぷん",
    "  3分の1: いち over さん",
  ]
}
