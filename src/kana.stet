// Kana, and the marks that change a kana's consonant.

// Hiragana, katakana or both, and at least one of them.
pub fn is_kana(text: Str) -> Bool {
  not text.is_empty() and text.char_list().all(c => is_hiragana(c) or is_katakana(c))
}

pub fn is_hiragana(c: Char) -> Bool { c is 'ぁ'..='ゖ' }

pub fn is_katakana(c: Char) -> Bool { c is 'ァ'..='ヺ' | 'ー' }

// A row of the kana chart, in both scripts, and the same row with each mark.
pub table Row | unmarked: Str          | voiced: Str            | with_p: Str {
  k           | "かきくけこカキクケコ" | "がぎぐげごガギグゲゴ" | ""
  s           | "さしすせそサシスセソ" | "ざじずぜぞザジズゼゾ" | ""
  t           | "たちつてとタチツテト" | "だぢづでどダヂヅデド" | ""
  h           | "はひふへほハヒフヘホ" | "ばびぶべぼバビブベボ" | "ぱぴぷぺぽパピプペポ"
  p           | "ぱぴぷぺぽパピプペポ" | ""                     | ""
  w           | "わワ"                 | "ばバ"                 | "ぱパ"
}

pub fn Row.begins(self, kana: Str) -> Bool {
  not kana.is_empty() and @unmarked.contains(kana.first_chars(1))
}

// ほん becomes ぼん. A word that has no such form stays as it is.
pub fn voiced(kana: Str) -> Text { remarked(kana, row => row.voiced) }

// ほん becomes ぽん. A word that has no such form, such as こ, stays as it is.
pub fn with_p(kana: Str) -> Text { remarked(kana, row => row.with_p) }

fn remarked(kana: Str, marked: fn(Row) -> Str) -> Text {
  var rest = kana
  initial = rest.next_char() else return ""
  for row in Row.all {
    column = row.unmarked.char_list().find(initial) else continue
    if marked(row).char_list().get(column) is some(changed) { return "{changed}{rest}" }
  }

  kana
}
