// Accounts, notices and labels, as people type them.

import ./helpers { read_text, regular_reader, report }

test "a range doesn't take in the end of a date or a time" {
  reading = read_text("4月29〜5月5日と9時30〜10時と2026年12月28〜2027年")
  expect reading.text()
    == "しがつ29〜5月いつかとくじ30〜10時とにせんにじゅうろくねんじゅうにがつ28〜2027年"
  expect reading.unread() == [
    report("29〜5", 4, :unclear_number),
    report("30〜10", 24, :unclear_number),
    report("28〜2027", 49, :unclear_number),
  ]
}

test "a range after an amount with another counter is read" {
  reading = read_text("4月1〜5日と9時30〜45分と1日2〜3回")
  expect reading.text()
    == "しがつついたちからいつかとくじさんじゅっぷんからよんじゅうごふんといちにちにかいからさんかい"
  expect reading.unread().is_empty()
}

test "a true range is left too, unless a space parts it from an amount with its counter" {
  reading = regular_reader().read("1回2〜3回と1回 2〜3回")
  expect reading.text() == "いっかい2〜3回といっかい にかいからさんかい"
  expect reading.unread() == [report("2〜3", 4, :unclear_number)]
}

test "what follows such a range is read as after any other report" {
  expect read_text("4月29〜5月1日と9時30〜10時-11時").text()
    == "しがつ29〜5月いちにちとくじ30〜10時-11時"
}

test "such a range is unclear even if it's too large" {
  numbers = "1〜{"9".repeat(21)}"
  expect read_text("4月{numbers}月").unread() == [report(numbers, 4, :unclear_number)]
}

test "only amounts with nothing between them make a range unclear" {
  before = each("4月 ", "4月と1日", "4月(", "3〜4月", "4月1〜2日", "2分の1月", "二三月", "4月3頭")
  expect read_text("{before}5〜6月").ranges().last()?.written == "5〜6月"
  expect read_text("4月2分の1月と4月5月").unread().is_empty()
}
