// Says 1 to 10, 100, 1000 and 万 before a counter, with a slash between alternatives.
fn chart(counter: Str, sound: Sound) -> Text {
  words: List<Word> = [
    :ichi,
    :ni,
    :san,
    :yon,
    :go,
    :roku,
    :nana,
    :hachi,
    :kyu,
    :ju,
    :hyaku,
    :sen,
    :man,
  ]
  words
    .map(word => join(word, counter, sound).map(way => way.first + way.second).join("/"))
    .join(" ")
}

expect chart("まい", :plain)
  == "いちまい にまい さんまい よんまい ごまい ろくまい ななまい はちまい "
    + "きゅうまい じゅうまい ひゃくまい せんまい まんまい"

expect chart("かい", :k)
  == "いっかい にかい さんかい よんかい ごかい ろっかい ななかい はっかい/はちかい "
    + "きゅうかい じゅっかい/じっかい ひゃっかい せんかい まんかい"

expect chart("けん", :k_to_g)
  == "いっけん にけん さんげん/さんけん よんけん ごけん ろっけん ななけん "
    + "はっけん/はちけん きゅうけん じゅっけん/じっけん ひゃっけん せんげん/せんけん まんげん/まんけん"

expect chart("さつ", :s)
  == "いっさつ にさつ さんさつ よんさつ ごさつ ろくさつ ななさつ はっさつ "
    + "きゅうさつ じゅっさつ/じっさつ ひゃくさつ せんさつ まんさつ"

expect chart("そく", :s_to_z)
  == "いっそく にそく さんぞく/さんそく よんそく ごそく ろくそく ななそく "
    + "はっそく きゅうそく じゅっそく/じっそく ひゃくそく せんぞく/せんそく まんぞく/まんそく"

expect chart("とう", :t)
  == "いっとう にとう さんとう よんとう ごとう ろくとう ななとう はっとう "
    + "きゅうとう じゅっとう/じっとう ひゃくとう せんとう まんとう"

expect chart("ほん", :h_to_b)
  == "いっぽん にほん さんぼん よんほん ごほん ろっぽん ななほん "
    + "はっぽん/はちほん きゅうほん じゅっぽん/じっぽん ひゃっぽん せんぼん まんぼん"

expect chart("ふん", :h_to_p)
  == "いっぷん にふん さんぷん よんぷん/よんふん ごふん ろっぷん ななふん "
    + "はっぷん/はちふん きゅうふん じゅっぷん/じっぷん ひゃっぷん せんぷん まんぷん"

expect chart("わ", :w_to_b)
  == "いちわ にわ さんば/さんわ よんわ ごわ ろくわ/ろっぱ ななわ はちわ/はっぱ "
    + "きゅうわ じゅっぱ/じっぱ/じゅうわ ひゃっぱ/ひゃくわ せんば/せんわ まんば/まんわ"

expect chart("キロ", :loan_k)
  == "いちキロ にキロ さんキロ よんキロ ごキロ ろっキロ/ろくキロ ななキロ "
    + "はちキロ/はっキロ きゅうキロ じゅっキロ/じっキロ ひゃっキロ/ひゃくキロ せんキロ まんキロ"

expect chart("ページ", :loan_p)
  == "いっページ/いちページ にページ さんページ よんページ ごページ "
    + "ろくページ/ろっページ ななページ はちページ/はっページ きゅうページ じゅっページ/じっページ "
    + "ひゃくページ/ひゃっページ せんページ まんページ"

test "zero and the large units change no counter" {
  last = each(Word.zero, Word.rei, Word.oku, Word.cho, Word.kei)
  expect join(last, "ほん", each(Sound.all)) == [Joined { first: last.kana, second: "ほん" }]
}
