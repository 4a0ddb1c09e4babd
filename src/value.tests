test "digits, places and units can be mixed" {
  expect parse_whole(
    each("12500", "12,500", "012500", "1万2500", "1万2,500", "1万2千5百", "1万2千500")
  ) == 12_500
  expect parse_whole(each("千百十1", "1千1百1十1")) == 1111
  expect parse_whole(each("百5", "百05")) == 105
  expect parse_whole("3億5") == 3_0000_0005
  expect parse_whole("0") == 0
}

test "accounts count in thousands and millions" {
  expect parse_whole(each("120百万", "120,000千", "12,000万")) == 1_2000_0000
}

test "what isn't one number is unclear" {
  expect parse_whole(
    each(
      "",
      "万",
      "万1",
      "1億万",
      "1万億",
      "1万2万",
      "百千",
      "十十",
      "1万20000",
      "十12",
      "20十",
      "1?2",
    )
  ) fails :unclear
}

test "what follows a scale has to be smaller than it" {
  expect ["十9", "千999", "1万9999", "1億9999万"].map(parse_whole)
    == [19, 1999, 19_999, 1_9999_0000]
  expect parse_whole(each("十10", "千1000", "千10百", "1万10000", "1億10000万")) fails :unclear
}

test "commas have to mark off thousands" {
  expect parse_whole(each("1,2", "1,23", "1,2345", "1234,567", "0,500", "1,000,00")) fails :unclear
}

test "the largest number is read, and the next is too large" {
  expect parse_whole(each("9".repeat(20), "9999京9999兆9999億9999万9999")) == first_unnamed - 1
  expect parse_whole(
    each("1" + "0".repeat(20), "10000京", "9".repeat(20) + "京", "9".repeat(500))
  ) fails :too_large
  expect parse_whole("0".repeat(500) + "7") == 7
}

test "a decimal is too large only if its whole part is" {
  expect parse("9999.{"9".repeat(17)}京") == Number { whole: first_unnamed - 1, decimals: [9] }
  expect parse(each("10000.0京", "10.0千京", "1{"0".repeat(20)}.5")) fails :too_large
}

test "a scale after the decimals moves the point" {
  expect parse("1,200.50") == Number { whole: 1200, decimals: [5, 0] }
  expect parse("1.25万") == Number { whole: 12_500 }
  expect parse("0.5千万") == Number { whole: 500_0000 }
  expect parse("1兆2.5億") == Number { whole: 1_0002_5000_0000 }
  expect parse("1.23456万") == Number { whole: 12_345, decimals: [6] }
  expect parse(
    each("1.2.3", "1.5万3", "1.5千百", "1.5,000", "1.万", "1.", "1万2.5億")
  ) fails :unclear
}
