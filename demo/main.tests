import system { FakeStdout }

test "the demo reads its sample, and lists what it found" {
  var stdout = FakeStdout.new()
  with Console = edit stdout { show(Reader(everyday_counters()), sample) }
  expect stdout.out.utf8_lossy().lines() == [
    "しがつはつか、学生ふたりと先生じゅうににんが鉛筆をさんびゃっぽんと卵をじゅっこ買い、馬を3頭見た。",
    "  四月: しがつ",
    "  二十日: はつか",
    "  2人: ふたり",
    "  12人: じゅうににん",
    "  300本: さんびゃっぽん",
    "  10個: じゅっこ or じっこ",
    "  left unchanged: 3 at byte 89 has the unknown counter 頭見",
  ]
}
