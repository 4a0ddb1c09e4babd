// Tells where a word ends, as far as its script shows.

import ./kana
import ./meaning
import ./numeral

type Script = kanji | hiragana | katakana | latin | digit | sign | other

fn script_of(c: Char) -> Script {
  match c {
    // A small ヶ stands for the kanji 箇, as in 3ヶ月.
    '々' | 'ヵ' | 'ヶ' | '\u{3400}'..='\u{9fff}' | '\u{f900}'..='\u{faff}' => :kanji
    '\u{20000}'..='\u{3ffff}' => :kanji
    'a'..='z' | 'A'..='Z' | 'ａ'..='ｚ' | 'Ａ'..='Ｚ' => :latin
    '²' | '³' => :latin  // A power is part of its unit, as in m².
    '0'..='9' | '０'..='９' => :digit
    'ｦ'..='ﾟ' => :katakana
    // Signs that are read as counters, such as ℃ and ㎏.
    '%' | '％' | '‰' | '°' | 'µ' | 'μ' | 'Ω' | '\u{2100}'..='\u{214f}' | '\u{3300}'..='\u{33ff}' =>
      :sign
    else => if kana.is_hiragana(c) {
      :hiragana
    } else if kana.is_katakana(c) {
      :katakana
    } else {
      :other
    }
  }
}

// Whether a run of this script goes on with c. One of Latin letters also goes on with the other
// letters that units are written in, as in mℓ and kΩ.
fn Script.goes_on_with(self, c: Char) -> Bool {
  script_of(c) == self or (self is :latin and (is_greek_letter(c) or is_unit_letter(c)))
}

// The signs for litre, micro, ohm and ångström, which has two.
fn is_unit_letter(c: Char) -> Bool { c is 'ℓ' | '\u{b5}' | '\u{2126}' | '\u{212b}' | '\u{c5}' }

fn is_greek_letter(c: Char) -> Bool {
  match c {
    // Unicode's two blocks of Greek also hold these accents, marks and Coptic letters.
    '\u{375}' | '\u{37e}' | '\u{384}' | '\u{385}' | '\u{387}' | '\u{3e2}'..='\u{3ef}' => false
    '\u{3f6}' | '\u{1fbd}' | '\u{1fbf}'..='\u{1fc1}' | '\u{1fcd}'..='\u{1fcf}' => false
    '\u{1fdd}'..='\u{1fdf}' | '\u{1fed}'..='\u{1fef}' => false
    else => c is '\u{370}'..='\u{3ff}' | '\u{1f00}'..='\u{1ffc}'
  }
}

// Whether a word would be cut in two between these texts, as with the m of 3mg or 3mℓ, the トン of
// 3トンネル or the m2 of 1m20cm. Kanji and hiragana don't show that, since 3本買う is written with
// no break.
pub fn splits_word(before: Str, after: Str) -> Bool {
  claim if meaning.cuts_digits(before, after) { result }

  var start = before, rest = after
  last = script_of(start.next_back() else return false)
  next = rest.next_char() else return false
  proof meaning.last_char(before, start.size)
  last is :katakana | :latin | :digit and last.goes_on_with(next)
}

// Whether the text ends as the first part of a code does, such as the A of A-3.
pub fn ends_in_latin_or_digit(text: Str) -> Bool {
  var start = text
  start.next_back() is some(last) and script_of(last) is :latin | :digit
}

// Guesses at the counter that a text begins with: its first run of one script, up to any numeral.
// There's none at a space, a punctuation mark or a particle.
pub fn likely_counter(text: Str) -> Str? {
  var rest = text
  first = try rest.next_char()
  script = script_of(first)
  if script is :other or numeral.begins(text) or "はがをにのとでもへや".char_list().has(first) {
    return none
  }

  var size = text.size - rest.size
  while not numeral.begins(rest) and rest.next_char() is some(c) and script.goes_on_with(c) {
    size = text.size - rest.size
  }

  text[..size]
}
