// Tells where a word ends, as far as its script shows.

import ./kana
import ./meaning
import ./numeral

type Script = kanji | hiragana | katakana | latin | digit | sign | gap

fn script_of(c: Char) -> Script {
  match c {
    // A small ヶ stands for the kanji 箇, as in 3ヶ月.
    '々' | 'ヵ' | 'ヶ' | '\u{3400}'..='\u{9fff}' | '\u{f900}'..='\u{faff}' => :kanji
    '\u{20000}'..='\u{3ffff}' => :kanji
    'a'..='z' | 'A'..='Z' | 'ａ'..='ｚ' | 'Ａ'..='Ｚ' => :latin
    '²' | '³' => :latin  // A power is part of its unit, as in m².
    '0'..='9' | '０'..='９' => :digit
    'ｦ'..='ﾟ' => :katakana
    // Signs that are read as counters, such as ℃ and ㎏.
    '%' | '％' | '‰' | '°' | 'µ' | 'μ' | 'Ω' | '\u{2100}'..='\u{214f}' | '\u{3300}'..='\u{33ff}' =>
      :sign
    else => if kana.is_hiragana(c) {
      :hiragana
    } else if kana.is_katakana(c) {
      :katakana
    } else {
      :gap
    }
  }
}

// Whether a word would be cut in two between these texts, as with the m of 3mg, the トン of
// 3トンネル or the m2 of 1m20cm. Kanji and hiragana don't show that, since 3本買う is written with
// no break.
pub fn splits_word(before: Str, after: Str) -> Bool {
  claim if meaning.cuts_digits(before, after) { result }

  var start = before, rest = after
  last = script_of(start.next_back() else return false)
  next = script_of(rest.next_char() else return false)
  proof meaning.last_char(before, start.size)
  last == next and last is :katakana | :latin | :digit
}

// Whether the text ends as the first part of a code does, such as the A of A-3.
pub fn ends_in_latin_or_digit(text: Str) -> Bool {
  var start = text
  start.next_back() is some(last) and script_of(last) is :latin | :digit
}

// Guesses at the counter that a text begins with: its first run of one script, up to any numeral.
// There's none at a space, a punctuation mark or a particle.
pub fn likely_counter(text: Str) -> Str? {
  var rest = text
  first = try rest.next_char()
  script = script_of(first)
  if script is :gap or numeral.begins(text) or "はがをにのとでもへや".char_list().has(first) {
    return none
  }

  var size = text.size - rest.size
  while not numeral.begins(rest) and rest.next_char() is some(c) and script_of(c) == script {
    size = text.size - rest.size
  }

  text[..size]
}
