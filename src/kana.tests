test "kana is one or more hiragana or katakana" {
  expect is_kana(each("ほん", "ページ", "かげつ", "キロめーとる"))
  expect not is_kana(each("", "本", "hon", "ほ ん", "ﾎﾝ", "ほ・ん"))
}

test "only the first kana takes a mark" {
  expect ["ほん", "かい", "そく", "わ", "ハイ"].map(voiced)
    == ["ぼん", "がい", "ぞく", "ば", "バイ"]
  expect ["ほん", "ひき", "はは", "わ", "フン"].map(with_p)
    == ["ぽん", "ぴき", "ぱは", "ぱ", "プン"]
}

test "a word with no marked form stays as it is" {
  word = each("まい", "ページ", "")
  expect voiced(word) == word and with_p(word) == word
  expect with_p("こ") == "こ"
}

// Unicode puts a kana's voiced form right after it, and its form with p after that.
test "the chart agrees with Unicode" {
  row = each(Row.k, Row.s, Row.t, Row.h)
  codes = row.unmarked.char_list().map(c => Int(c))
  expect row.voiced.char_list().map(c => Int(c) - 1) == codes
  expect row != :h or row.with_p.char_list().map(c => Int(c) - 2) == codes
}
