// Numbers that depend on a neighbor: dates, ranges and fractions.

import josushi { Counter, Reader }

fn counters() -> List<Counter> {
  [
    Counter("人", "にん", :plain, [
      :whole(1, ["ひとり"]),
      :whole(2, ["ふたり"]),
      :ending(4, ["よにん"]),
    ]),
    Counter("日", "にち", :plain, [
      :whole(2, ["ふつか"]),
      :whole(3, ["みっか"]),
      :after("月", 1, ["ついたち"]),
      :after("今月", 1, ["ついたち"]),
    ]),
    Counter("月", "がつ", :plain, [:whole(4, ["しがつ"])]),
    Counter.irregular("つ", [:whole(1, ["ひとつ"]), :whole(2, ["ふたつ"])]),
    Counter("ヶ月", "かげつ", :k),
    Counter("円", "えん", :plain),
    Counter("分", "ふん", :h_to_p),
    Counter("本", "ほん", :h_to_b),
  ]
}

fn reader(more_words: [Str] = []) -> Reader {
  Reader(counters(), ordinary_words: ["今月", "以上", "十分", "一部"] + more_words)
}

// Returns the kana of a text that has nothing to report.
fn spoken(text: Str, more_words: [Str] = []) -> Text {
  reading = reader(more_words).read(text)
  expect reading.unread().is_empty()
  reading.text()
}

test "the first of a month is read as a date" {
  text = "4月1日と今月一日と4月21日と1ヶ月1日と1日3本"
  expect spoken(text)
    == "しがつついたちと今月ついたちとしがつにじゅういちにちといっかげついちにちといちにちさんぼん"

  firsts = reader().read(text).amounts().filter(amount => amount.kana == "ついたち")
  expect firsts.size == 2 and firsts.all(amount => amount.alternatives.is_empty())
}

test "an exception after a word goes by the number's value" {
  expect spoken("4月01日と4月1.0日") == "しがつついたちとしがついってんぜろにち"
}

test "the word has to come directly before the number" {
  between = each("、", " ", "の", "以上")
  expect spoken("4月{between}1日と今月{between}1日")
    == "しがつ{between}いちにちと今月{between}いちにち"
  expect spoken("今月1日1日") == "今月ついたちいちにち"
}

test "the word has to be a counter that was read, or an ordinary word that was taken" {
  expect spoken("来月1日") == "来月いちにち"
  expect spoken("来月1日と1ヶ月1日", ["月"]) == "来月ついたちといっかげついちにち"
  expect spoken("三日月1日", ["月", "三日月"]) == "三日月いちにち"
  expect spoken("昨今月1日", ["昨今"]) == "昨今月いちにち"
  expect reader().read("二三月1日").text() == "二三月いちにち"
}

test "an irregular counter may have a reading only after a word" {
  days = Counter.irregular("日", [:after("今月", 1, ["ついたち"])])
  reading = Reader([days], ordinary_words: ["今月"]).read("今月1日と1日")
  expect reading.text() == "今月ついたちと1日"
  expect reading.unread().map(unread => unread.reason) == [:no_reading("日")]
}
