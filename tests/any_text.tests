// Whatever a text holds, nothing in it's lost, and it's read in good time.

import josushi { Counter, Reader }
import ./helpers { look_alikes, people, reader }

// 兆 and 京 aren't numerals by themselves.
const numerals = "0123456789０１２３４５６７８９〇零一壱二弐三参四五伍六七八九十拾廿卅百佰千阡仟万萬億壹弌貳貮弍參弎丗卌陌垓".char_list()

fn expect_nothing_lost(text: Str) {
  var seen = ""
  for piece in reader(["万一", "は三"]).read(text).pieces {
    match piece {
      :plain(plain) => expect not plain.is_empty() and not plain.bytes.any(byte => byte.is_digit())
      :amount(amount) =>
        expect amount.start == seen.size and amount.written.ends_with(amount.counter)
      :range(range) => expect range.start == seen.size and range.written.ends_with(range.counter)
      :fraction(fraction) => expect fraction.start == seen.size
      :unread(unread) => expect unread.start == seen.size
    }

    seen.add(piece.written())
  }

  expect seen == text

  // With no counters and no ordinary words, only fractions are read, and every other numeral is
  // reported.
  bare_reading = Reader([]).read(text)
  expect bare_reading.text() == text or not bare_reading.fractions().is_empty()
  expect bare_reading.amounts().is_empty() and bare_reading.ranges().is_empty()
  for piece in bare_reading.pieces {
    if piece is :plain(plain) { expect not plain.char_list().any(c => numerals.has(c)) }
  }
}

// Random text has few amounts, so this makes text from the characters that matter.
fn tricky_text(picks: [u8]) -> Text {
  chars = "0129３〇○一二三十廿百千万億兆京何数幾点,.、・/ '〜~-−分の本人時間つ頭mgトンはヶ月😀".char_list()
  picks.map(pick => "{chars[Int(pick) % chars.size]}").join("")
}

test "the pieces of any text make up that text" (text: Text, picks: List<u8>) {
  expect_nothing_lost(text)
  expect_nothing_lost(tricky_text(picks))
}

// Work that grew with the square of the size would take minutes on each of the texts below.
fn expect_read_in_time(known: Reader, text: Str) {
  expect known.read(text).pieces.sum(piece => piece.written().size) == text.size
}

test "a long or hostile text is read in time" {
  expect_nothing_lost(
    each("3本と", "0", "〇", "十．一", "一点", "一、", "一1", "何", "数十", "1、00", "100 ", "頭1")
        .repeat(30_000)
      + "本"
  )
}

test "a long text of gaps is read in time" {
  text = each("千 ", "1万 八百 ", "1 京", "1, 000", "1万 十分の", "1円-1万 ").repeat(20_000) + "5円"
  expect_read_in_time(reader(look_alikes), text)
}

test "a long text of rough fractions is read in time" {
  text =
    each("数分の", "数分の1", "数分の十分の", "-数分の-十分の").repeat(20_000) + each("", "1秒")
  expect_read_in_time(reader(look_alikes), text)
}

test "a long text of signs is read in time" {
  part = each("-", "-1", "-1度", "1度-", "-1〜", "-十分の", "-一〜", "A-1")
  text = part.repeat(20_000) + each("一", "5度")
  expect_read_in_time(reader(["十分", "一"]), text)
}

test "a long text of tails is read in time" {
  text = "1日(" + each("月", "1日(月)-", "1日(月", "(").repeat(20_000) + ")-5日"
  expect_read_in_time(reader(), text)
}

test "a long run of amounts and ranges is read in time" {
  text = each("1日", "1日2〜3回", "1日2〜3日").repeat(20_000) + "2〜3回"
  expect_read_in_time(reader(), text)
}

test "a long chain of numbers or of ordinary words is read in time" {
  words = ["十分", "一", "109", "二〜三", "三五", "の四"]
  known = Reader([people(), Counter("分", "ふん", :h_to_p)], ordinary_words: words)
  part = each(
    "1〜",
    "十分の",
    "一〜",
    "1〜一〜",
    "109 ",
    "一〜109 500〜",
    "二〜三〜",
    "二〜三五〜",
    "1分の四〜",
  )
  text = part.repeat(20_000) + each("一", "5人")
  expect_read_in_time(known, text)
}
