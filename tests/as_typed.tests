// Accounts, notices and labels, as people type them.

import josushi { Counter, Reader, Reading, Unread }

fn counters() -> List<Counter> {
  [
    Counter("円", "えん", :plain),
    Counter("度", "ど", :plain),
    Counter("秒", "びょう", :plain),
    Counter("年", "ねん", :plain),
    Counter("月", "がつ", :plain, [:whole(4, ["しがつ"])]),
    Counter("日", "にち", :plain, [:whole(5, ["いつか"]), :after("月", 1, ["ついたち"])]),
    Counter("時", "じ", :plain, [:whole(9, ["くじ"])]),
    Counter("m", "メートル", :plain),
    Counter("歳", "さい", :s),
    Counter("個", "こ", :k),
    Counter("回", "かい", :k),
    Counter("分", "ふん", :h_to_p),
  ]
}

fn read_text(text: Str, words: [Str] = []) -> Reading { Reader(counters(), words).read(text) }

// Returns the reports on a text that has to be left as it is.
fn reports(text: Str, words: [Str] = []) -> List<Unread> {
  reading = read_text(text, words)
  expect reading.pieces.all(piece => piece is :plain(_) | :unread(_)) and reading.text() == text
  reading.unread()
}

fn unclear(written: Str, start: Size) -> Unread {
  Unread { start, written, reason: :unclear_number }
}

fn bare(written: Str, start: Size) -> Unread { Unread { start, written, reason: :no_counter } }

test "a number that's typed with a gap is left whole" {
  expect reports("1,234 百万円と-120\u{3000}百万円と1億 2,000万円と1_000円と12, 000円") == [
    unclear("1,234 百万", 0),
    unclear("-120\u{3000}百万", 18),
    unclear("1億 2,000万", 37),
    unclear("1_000", 56),
    unclear("12, 000", 67),
  ]
}

test "a space doesn't join a counter or a word to a number" {
  reading = read_text("1万円 500円と東京 3個と2027 千歳", ["千歳"])
  expect reading.text() == "いちまんえん ごひゃくえんと東京 さんこと2027 千歳"
  expect reading.unread() == [bare("2027", 31)]
}
