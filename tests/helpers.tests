// What the tests of whole texts share.

import josushi { Counter, Number, Reader, Reading, Reason, Unread }

pub fn people() -> Counter {
  Counter("人", "にん", :plain, [
    :whole(1, ["ひとり"]),
    :whole(2, ["ふたり"]),
    :ending(4, ["よにん"]),
  ])
}

// 頭, 羽 and キロ are left out, to be unknown counters.
pub fn counters() -> List<Counter> {
  [
    Counter("本", "ほん", :h_to_b),
    Counter("匹", "ひき", :h_to_b),
    Counter("個", "こ", :k),
    Counter("回", "かい", :k),
    Counter("歳", "さい", :s),
    Counter("度", "ど", :plain),
    Counter("トン", "トン", :t),
    Counter("m", "メートル", :plain),
    Counter("円", "えん", :plain, [:ending(4, ["よえん"])]),
    Counter("年", "ねん", :plain),
    Counter("月", "がつ", :plain, [:whole(4, ["しがつ"])]),
    Counter("ヶ月", "かげつ", :k),
    Counter("日", "にち", :plain, [
      :whole(2, ["ふつか"]),
      :whole(3, ["みっか"]),
      :whole(5, ["いつか"]),
      :whole(20, ["はつか"]),
      :ending(4, ["よっか"]),
      :after("月", 1, ["ついたち"]),
      :after("今月", 1, ["ついたち"]),
    ]),
    Counter("時", "じ", :plain, [
      :whole(0, ["れいじ"]),
      :ending(4, ["よじ"]),
      :ending(9, ["くじ"]),
    ]),
    Counter("時間", "じかん", :plain, [:ending(4, ["よじかん"])]),
    Counter("分", "ふん", :h_to_p),
    Counter("秒", "びょう", :plain),
    people(),
    Counter.irregular("つ", [:whole(1, ["ひとつ"]), :whole(2, ["ふたつ"])]),
  ]
}

pub fn reader(words: [Str] = []) -> Reader { Reader(counters(), ordinary_words: words) }

// A reader with no exceptions and no ordinary words.
pub fn regular_reader(more: [Counter] = []) -> Reader {
  regular: List<Counter> = [
    Counter("円", "えん", :plain),
    Counter("度", "ど", :plain),
    Counter("人", "にん", :plain),
    Counter("m2", "へいべい", :plain),
    Counter("Ω", "オーム", :plain),
    Counter("本", "ほん", :h_to_b),
    Counter("分", "ふん", :h_to_p),
    Counter("回", "かい", :k),
  ]

  Reader(regular + more)
}

pub fn read_text(text: Str, words: [Str] = []) -> Reading { reader(words).read(text) }

// Returns the kana of a text that has to have nothing to report.
pub fn spoken(text: Str, words: [Str] = []) -> Text {
  reading = read_text(text, words)
  expect reading.unread().is_empty()
  reading.text()
}

// Returns the reports on a text that has to be left as it is.
pub fn reports(text: Str, words: [Str] = []) -> List<Unread> {
  reading = read_text(text, words)
  expect reading.pieces.all(piece => piece is :plain(_) | :unread(_)) and reading.text() == text
  reading.unread()
}

pub fn reasons(text: Str) -> List<Reason> { reports(text).map(unread => unread.reason) }

pub fn report(written: Str, start: Size, take reason: Reason) -> Unread {
  Unread { start, written, reason }
}

// Returns the number of each single amount in a text.
pub fn numbers_in(text: Str) -> List<Number> {
  read_text(text).amounts().map(amount => amount.number)
}

// Ordinary words that begin with a numeral.
pub const look_alikes = ["千歳", "京都", "八百", "十分", "一部", "109"]

// No part of the numeral is spoken or listed, and every part of it is reported.
pub fn expect_all_left(numeral: Str) {
  expect reports("約{numeral}円です").map(unread => unread.written).join("") == numeral
}

pub const too_large = "100000000000000000000"
