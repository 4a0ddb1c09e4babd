// How the last word of a number and the word after it change each other's sound.

import ./kana { Row }

// The words that numbers are made of. `clipped` is how a word sounds before a doubled consonant.
pub table Word | kana: Str | clipped: Str {
  zero         | "ぜろ"    | ""
  rei          | "れい"    | ""
  ichi         | "いち"    | "いっ"
  ni           | "に"      | ""
  san          | "さん"    | ""
  yon          | "よん"    | ""
  go           | "ご"      | ""
  roku         | "ろく"    | "ろっ"
  nana         | "なな"    | ""
  hachi        | "はち"    | "はっ"
  kyu          | "きゅう"  | ""
  ju           | "じゅう"  | "じゅっ"
  hyaku        | "ひゃく"  | "ひゃっ"
  byaku        | "びゃく"  | "びゃっ"
  pyaku        | "ぴゃく"  | "ぴゃっ"
  sen          | "せん"    | ""
  zen          | "ぜん"    | ""
  man          | "まん"    | ""
  oku          | "おく"    | ""
  cho          | "ちょう"  | ""
  kei          | "けい"    | ""
  point        | "てん"    | ""
}

pub proof fn is_kana(word: Word) {
  claim word.kana.size > 0 and kana.has_only_kana(word.kana) and kana.has_only_kana(word.clipped)
}

// A counter's sound class.
pub type Sound =
  | plain   // 枚: nothing changes.
  | k       // 個: いっこ, さんこ, ろっこ
  | k_to_g  // 軒: いっけん, さんげん, ろっけん
  | s       // 冊: いっさつ, さんさつ, ろくさつ
  | s_to_z  // 足: いっそく, さんぞく, ろくそく
  | t       // 頭: いっとう, さんとう, ろくとう
  | h_to_b  // 本: いっぽん, さんぼん, よんほん
  | h_to_p  // 分: いっぷん, さんぷん, よんぷん
  | w_to_b  // 羽: いちわ, さんば, じゅっぱ
  | loan_k  // キロ: いちキロ, ろっキロ, じゅっキロ
  | loan_p  // ページ: いっページ, ろくページ, じゅっページ

// Where a counter's first kana has to be in the kana chart.
pub table row_of(sound: Sound) -> Row? {
  :plain                   => none
  :k or :k_to_g or :loan_k => :k
  :s or :s_to_z            => :s
  :t                       => :t
  :h_to_b or :h_to_p       => :h
  :loan_p                  => :p
  :w_to_b                  => :w
}

// What happens where two words meet: nothing (にほん), the first is clipped (いっぽん), or the
// second is voiced (さんぼん) or takes a p (さんぷん).
type Joint = unchanged | doubled | voiced | with_p

// The accepted ways to join a number's last word to a word of this class, the usual one first.
fn joints(last: Word, sound: Sound) -> List<Joint> {
  // Every pair can be said, no word is clipped unless it can be, and only ん voices a counter.
  claim not result.is_empty()
  claim if result.has(:doubled) { not last.clipped.is_empty() }
  claim if result.has(:voiced) or result.has(:with_p) { last.kana.ends_with("ん") }

  match last {
    :ichi => after_one(sound)
    :san | :sen | :zen | :man => after_n(sound)
    :yon => if sound is :h_to_p { [:with_p, :unchanged] } else { [:unchanged] }
    :roku => after_six(sound)
    :hachi => after_eight(sound)
    :ju => after_ten(sound)
    :hyaku | :byaku | :pyaku => after_hundred(sound)
    :zero | :rei | :ni | :go | :nana | :kyu | :oku | :cho | :kei | :point => [:unchanged]
  }
}

table after_one(sound: Sound) -> List<Joint> {
  :k or :k_to_g or :s or :s_to_z or :t or :h_to_b or :h_to_p => [:doubled]
  :loan_p                      => [:doubled, :unchanged]
  :plain or :w_to_b or :loan_k => [:unchanged]
}

table after_n(sound: Sound) -> List<Joint> {
  :h_to_b                                        => [:voiced]
  :h_to_p                                        => [:with_p]
  :k_to_g or :s_to_z or :w_to_b                  => [:voiced, :unchanged]
  :plain or :k or :s or :t or :loan_k or :loan_p => [:unchanged]
}

table after_six(sound: Sound) -> List<Joint> {
  :k or :k_to_g or :h_to_b or :h_to_p => [:doubled]
  :loan_k                             => [:doubled, :unchanged]
  :w_to_b or :loan_p                  => [:unchanged, :doubled]
  :plain or :s or :s_to_z or :t       => [:unchanged]
}

table after_eight(sound: Sound) -> List<Joint> {
  :s or :s_to_z or :t                 => [:doubled]
  :k or :k_to_g or :h_to_b or :h_to_p => [:doubled, :unchanged]
  :w_to_b or :loan_k or :loan_p       => [:unchanged, :doubled]
  :plain                              => [:unchanged]
}

table after_ten(sound: Sound) -> List<Joint> {
  :k or :k_to_g or :s or :s_to_z or :t or :h_to_b or :h_to_p or :loan_k or :loan_p => [:doubled]
  :w_to_b => [:doubled, :unchanged]
  :plain  => [:unchanged]
}

table after_hundred(sound: Sound) -> List<Joint> {
  :k or :k_to_g or :h_to_b or :h_to_p => [:doubled]
  :w_to_b or :loan_k                  => [:doubled, :unchanged]
  :loan_p                             => [:unchanged, :doubled]
  :plain or :s or :s_to_z or :t       => [:unchanged]
}

// Two words as they sound next to each other.
pub data Joined { first: Text, second: Text }

// The accepted ways to say a number's last word and then `next`, the usual one first.
pub fn join(last: Word, next: Str, sound: Sound) -> List<Joined> {
  claim not result.is_empty()
  claim if kana.has_only_kana(next) {
    every way in result {
      way.first.size > 0 and kana.has_only_kana(way.first) and kana.has_only_kana(way.second)
    }
  }

  proof is_kana(last)
  var ways = List<Joined>()
  for joint in joints(last, sound) {
    match joint {
      :unchanged => ways.push(Joined { first: last.kana, second: next })
      :voiced => ways.push(Joined { first: last.kana, second: kana.voiced(next) })
      :with_p => ways.push(Joined { first: last.kana, second: kana.with_p(next) })
      :doubled => {
        second = kana.with_p(next)
        ways.push(Joined { first: last.clipped, second })
        if last is :ju { ways.push(Joined { first: "じっ", second }) }
      }
    }
  }

  ways
}
