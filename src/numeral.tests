import ./number { Whole }
import ./scribe { digits_of, spellings }

fn in_digits(number: Number) -> Text {
  if number.decimals.is_empty() { return "{number.whole}" }
  "{number.whole}." + digits_of(number.decimals)
}

// Shows the numeral at the start of a text, and what it's worth.
fn found(text: Str) -> Text {
  numeral = at_start(text) else return "none"
  worth = in_digits(numeral.value()) catch flaw { flaw.name }
  "{text[..numeral.size]} {worth}"
}

fn expect_every_spelling(whole: Whole) {
  for spelling in spellings(whole) { expect found("{spelling}本") == "{spelling} {whole}" }
}

test "each small number has one value, however it's written" {
  for whole in 0..12_000 { expect_every_spelling(whole) }
}

test "any number has one value, however it's written" (whole: Whole) {
  expect_every_spelling(whole)
}

expect found(each("", "本", "何本", "京都", "兆し", "○3", ",3")) == "none"
expect found("二○二七年") == "二○二七 2027"
expect found("廿五日") == "廿五 25"
expect found("一､五〇〇円") == "一､五〇〇 1500"
expect found("壱萬円") == "壱萬 10000"
expect found("一二万三四五六円") == "一二万三四五六 123456"

test "a numeral ends where another begins" {
  expect found("一3人") == "一 1"
  expect found("3一組") == "3 3"
  expect found(each("100、20円", "100、2000円", "100、２０００円", "100、二〇〇円")) == "100 100"
  expect found("二、三人") == "二 2"
  expect found("一、二〇二七年") == "一 1"
  expect found(each("2〜3人", "2, 3人", "2.", "2・")) == "2 2"
}

test "what can't be read is still one numeral, so that no part of it is read alone" {
  numeral =
    each("1/2", "10:30", "2027.1.9", "1,2", "三・五", "十・五", "1・2", "何百", "何万5000", "万一")
  expect found("{numeral}人") == "{numeral} unclear"
}

test "a fraction or a time is one numeral, in digits of any script" {
  (before, after) = each(("1", "2"), ("１０", "３０"), ("一", "四"), ("一〇", "三〇"))
  numeral = before + each("/", "\u{ff0f}", ":", "：", "・", "･") + after
  expect found("{numeral}分") == "{numeral} unclear"
}

test "a 、 between a digit and three more is in one numeral, in any width" {
  numeral = each("100", "１００") + each("、", "､") + each("200", "２００", "2０0")
  expect found("{numeral}円") == "{numeral} unclear"
}

test "a rough number or a blank isn't guessed at" {
  numeral = each("二三", "五六百", "十二三", "一万二三千", "七八万", "〇〇", "〇〇万", "〇千")
  expect found("{numeral}人") == "{numeral} unclear"
}

test "a blank is unclear whatever follows it, but a number can begin with 〇" {
  numeral = each("〇〇万五千", "〇〇万5000", "〇万五千", "〇○億三万", "〇〇．〇", "〇〇点五万")
  expect found("{numeral}円") == "{numeral} unclear"
  expect found("〇円") == "〇 0"
  expect found("〇〇七番") == "〇〇七 7"
  expect found("〇点五円") == "〇点五 0.5"
  expect found("〇．五万円") == "〇．五万 5000"
  expect found("00分") == "00 0"
  expect found("一万〇五百円") == "一万〇五百 10500"
  expect found("1億0000万円") == "1億0000万 100000000"
}

test "点 is a decimal point only between kanji, and before plain digits" {
  expect found("二十三点〇五度") == "二十三点〇五 23.05"
  expect found("三点一二秒") == "三点一二 3.12"
  expect found("〇点〇度") == "〇点〇 0.0"
  expect found("三点五百円") == "三 3"
  expect found("3点5本") == "3 3"
}

test "a point after a place or a unit is read as 点 is, and also before a large unit" {
  point = each("点", "．", ".")
  expect found("二十{point}五度") == "二十{point}五 20.5"
  expect found("百{point}五万円")
    == "百{point}五万 {if point == "点" { "unclear" } else { "1005000" }}"
}

test "before digits that lead to a place, 点 counts items, and a full stop is unclear" {
  after = "五" + each("十", "廿", "卅", "卌", "百")
  point = each("．", ".")
  expect found("千点{after}円") == "千 1000"
  expect found("千{point}{after}円") == "千{point}{after} unclear"
}
