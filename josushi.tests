import ./tests/helpers { read_text, reasons, report, spoken }

expect read_text("").pieces.is_empty()
expect spoken("猫が3匹と学生が二人、東京六日目。") == "猫がさんびきと学生がふたり、東京ろくにち目。"
expect spoken("12人と十二人と1万2人") == "じゅうににんとじゅうににんといちまんににん"
expect spoken("20日、24日、120日") == "はつか、にじゅうよっか、ひゃくにじゅうにち"
expect spoken("0時05分から19時30分") == "れいじごふんからじゅうくじさんじゅっぷん"
expect spoken("一人一人に2つ") == "ひとりひとりにふたつ"

test "the example in README.md comes out as it says" {
  reading = read_text("二人と12人で、10本と3頭。")
  expect reading.text() == "ふたりとじゅうににんで、じゅっぽんと3頭。"
  expect reading.amounts().flat_map(amount => amount.alternatives) == ["じっぽん"]
  expect reading.unread().map(unread => "{unread}") == ["3 at byte 28 has the unknown counter 頭"]
}

test "an amount has its place, its parts and its alternatives" {
  expect read_text("瓶が十本。").pieces == [
    :plain("瓶が"),
    :amount(Amount {
      start: 6,
      written: "十本",
      number: Number { whole: 10 },
      counter: "本",
      kana: "じゅっぽん",
      alternatives: ["じっぽん"],
    }),
    :plain("。"),
  ]
}

test "a decimal is read whole, in digits or kanji" {
  expect spoken(each("1.5本", "１．５本", "一点五本")) == "いってんごほん"
  expect spoken(each("1.5万円", "一．五万円", "15000円")) == "いちまんごせんえん"
  expect spoken("1.2人") == "いってんににん"
  expect read_text("12.05m").amounts()[0].number == Number { whole: 12, decimals: [0, 5] }
}

test "an unknown counter is left unchanged and reported, and the rest is still read" {
  result = read_text("馬3頭と犬1匹")
  expect result.text() == "馬3頭と犬いっぴき"
  expect result.unread() == [report("3", 3, :unknown_counter("頭"))]
  expect "{result.unread()[0]}" == "3 at byte 3 has the unknown counter 頭"
}

test "each number that's left says why" {
  expect reasons("三頭二羽") == [:unknown_counter("頭"), :unknown_counter("羽")]
  expect reasons("5キロ走る、3mgと20%")
    == [:unknown_counter("キロ"), :unknown_counter("mg"), :unknown_counter("%")]
  expect reasons(each("42", "42。", "42は", "42 本")) == [:no_counter]
  expect reasons("12つ") == [:no_reading("つ")]
  expect reasons(each("1/2本", "二三人", "何百本", "数万人")) == [:unclear_number]
  expect reasons("1{"0".repeat(20)}円") == [:number_too_large]
}

test "each report can be shown" {
  expect read_text("42、12つ、1/2本、10000京円").unread().map(unread => "{unread}") == [
    "42 at byte 0 has no counter",
    "12 at byte 5 has no reading with つ",
    "1/2 at byte 13 isn't clearly one number",
    "10000京 at byte 22 is too large to say",
  ]
}
