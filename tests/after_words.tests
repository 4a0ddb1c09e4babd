// Exceptions that only apply after a word, as ついたち does after 月.

import josushi { Counter, Reader }
import ./helpers { read_text, spoken }

test "the first of a month is read as a date" {
  text = "4月1日と今月一日と4月21日と1ヶ月1日と1日3本"
  expect spoken(text, ["今月"])
    == "しがつついたちと今月ついたちとしがつにじゅういちにちといっかげついちにちといちにちさんぼん"

  firsts = read_text(text, ["今月"]).amounts().filter(amount => amount.kana == "ついたち")
  expect firsts.size == 2 and firsts.all(amount => amount.alternatives.is_empty())
}

test "an exception after a word goes by the number's value" {
  expect spoken("4月01日と4月1.0日") == "しがつついたちとしがついってんぜろにち"
}

test "the word has to come directly before the number" {
  between = each("、", " ", "の", "以上")
  expect spoken("4月{between}1日と今月{between}1日", ["今月", "以上"])
    == "しがつ{between}いちにちと今月{between}いちにち"
  expect spoken("今月1日1日", ["今月"]) == "今月ついたちいちにち"
}

test "the word has to be a counter that was read, or an ordinary word that was taken" {
  expect spoken("来月1日") == "来月いちにち"
  expect spoken("来月1日と1ヶ月1日", ["月"]) == "来月ついたちといっかげついちにち"
  expect spoken("三日月1日", ["月", "三日月"]) == "三日月いちにち"
  expect spoken("昨今月1日", ["昨今", "今月"]) == "昨今月いちにち"
  expect read_text("二三月1日").text() == "二三月いちにち"
}

test "an irregular counter may have a reading only after a word" {
  days = Counter.irregular("日", [:after("今月", 1, ["ついたち"])])
  reading = Reader([days], ordinary_words: ["今月"]).read("今月1日と1日")
  expect reading.text() == "今月ついたちと1日"
  expect reading.unread().map(unread => unread.reason) == [:no_reading("日")]
}
