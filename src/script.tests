test "only katakana, Latin letters and digits show that a word goes on" {
  (before, after) = each(
    ("m", "g"),
    ("k", "Ｗ"),
    ("ｍ", "L"),
    ("トン", "ネル"),
    ("ﾄﾝ", "ﾈﾙ"),
    ("ペ", "ー"),
    ("m2", "0"),
    ("ｍ２", "５"),
  )
  expect splits_word(before, after)
}

test "any other two characters may be in different words" {
  (before, after) = each(
    ("本", "買"),
    ("つ", "め"),
    ("m", "トン"),
    ("キロ", "m"),
    ("%", "%"),
    ("カ", "ヶ"),
    ("m", "2"),
    ("m", "℃"),
    ("m", "\u{387}"),
    ("Ω", "m"),
    ("ℓ", "Ω"),
    ("キロ", "Ω"),
    ("m", ""),
    ("", "m"),
  )
  expect not splits_word(before, after)
}

test likely_counter {
  "頭です" => "頭"
  "頭二羽" => "頭"
  "頭数十" => "頭"
  "ヶ所の" => "ヶ所"
  "𠀋余り" => "𠀋余"
  "ﾄﾝ積み" => "ﾄﾝ"
  "kgの"   => "kg"
  "kΩcmの" => "kΩcm"
  "℃で"    => "℃"
  "こ買う" => "こ"
  "は"     => none
  " 本"    => none
  "二羽"   => none
  ""       => none
}
