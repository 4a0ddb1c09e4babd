// Finds the amounts in a text, and reads them.

part pairs, reader/spec, lemmas/reader

import ./counter { Counter, InvalidCounter, are_kana }
import ./link { Pair }
import ./meaning
import ./number { Number }
import ./numeral { Numeral }
import ./phrase
import ./reading { Amount, Fraction, Piece, Range, Reading, Reason, Term, Unread }
import ./script
import ./tail
import ./value { Flaw }

pub type Reader {
  counters: Map<Text, Counter> = Map(),
  longest_counter: Size = 0,
  ordinary_words: Set<Text> = Set(),
  longest_word: Size = 0,
}
  claim every word, counter in @counters {
    counter.written == word and word.size <= @longest_counter
  }
  claim every word in @ordinary_words { word.size <= @longest_word }

// `ordinary_words` are words that only look like an amount or a counter, such as 統一, 三日月 and
// 本部. Fails if two counters are written alike, or one would be taken for part of its number.
pub fn Reader.new(counters: [Counter], ordinary_words: [Str] = []) -> Reader fails InvalidCounter {
  // The reader knows just the counters and the words that it was given.
  claim if succeeds {
    every counter in counters {
      identical(result.counters.get(counter.written), some(counter))
    }
  }

  claim if succeeds {
    every word, _ in result.counters { counters.any(counter => counter.written == word) }
  }

  claim if succeeds {
    every word: Text { result.ordinary_words.has(word) == ordinary_words.has(word) }
  }

  claim fails == any at in 0..counters.size { clashes(counters, at) }

  var reader = Reader {}
  for at, counter in counters {
    invariant every word, _ in reader.counters {
      any before in 0..at { counters[before].written == word }
    }

    invariant every before in 0..at {
      identical(reader.counters.get(counters[before].written), some(counters[before]))
    }

    written = counter.written
    if reader.counters.has(written) {
      fail InvalidCounter { counter: written, fault: :repeated_counter }
    }

    if begins_with_numeral(written) {
      fail InvalidCounter { counter: written, fault: :begins_with_numeral }
    }

    reader.counters[written] = counter
    reader.longest_counter = max(reader.longest_counter, written.size)
  }

  for word in ordinary_words {
    reader.ordinary_words.add(word)
    reader.longest_word = max(reader.longest_word, word.size)
  }

  reader
}

// The counter at this position would be taken for part of its number, or repeats an earlier one.
spec fn clashes(counters: [Counter], at: Int) -> Bool {
  require 0 <= at < counters.size

  word = counters[at].written
  (utf8_chars(word).first() is some(first) and meaning.is_numeral(first))
    or any before in 0..at { counters[before].written == word }
}

fn begins_with_numeral(word: Str) -> Bool {
  claim result == (utf8_chars(word).first() is some(first) and meaning.is_numeral(first))

  word.char_list().first() is some(first) and numeral.is_numeral(first)
}

// What comes directly before a number. Each text is empty if there's none.
data Before {
  pieces: [Piece],
  plain: Str,
  word: Str,          // An ordinary word, or the counter of something that was read.
  doubts_sign: Bool,  // The number begins with a mark that may be a hyphen.
}

// Whether it's unclear where the number at the start of the text begins.
fn Before.blurs_start(self, text: Str) -> Bool {
  numeral.is_zero_after_digit(@plain, text) or @doubts_sign
}

// Whether one of the amounts that lead up to the number, with nothing between, has this counter.
fn Before.has_counted(self, counter: Str) -> Bool {
  claim result == ends_with_run_of(@pieces, counter)

  for piece in reverse @pieces {
    :amount(amount) = piece else return false
    if amount.counter == counter { return true }
  }

  false
}

// Splits a text into amounts, ranges, fractions, numbers that couldn't be read, and the plain text
// between them.
pub fn Reader.read(self, text: Str) -> Reading {
  claim written_text(result.pieces) == text.bytes
  claim every at in 0..result.pieces.size {
    @is_read_rightly(result.pieces.get(at - 1), result.pieces[at])
  }

  claim every piece in result.pieces { is_all_kana(piece) }

  claim every piece in result.pieces {
    if piece is :plain(plain) { @hides_no_numeral(plain, plain.size) }
  }

  claim every at, piece in result.pieces {
    @is_in_place(piece, text, written_text(result.pieces[..at]).size)
  }

  // Nothing that's read begins with a zero that may belong with the digit before it, as in
  // 第一〇回.
  claim every at in 1..result.pieces.size {
    if result.pieces[at - 1] is :plain(plain) and result.pieces[at] is not :plain(_) | :unread(_) {
      not meaning.cuts_before_zero(plain, result.pieces[at].written())
    }
  }

  claim every at, piece in result.pieces {
    @keeps_sign(result.pieces.get(at - 1), piece, text, written_text(result.pieces[..at]).size)
  }

  // A range never takes in the end of a date or a time, as it would in 4月29〜5月.
  claim every at, piece in result.pieces {
    if piece is :range(range) { not ends_with_run_of(result.pieces[..at], range.counter) }
  }

  claim terminates
  claim never panics

  var pieces = List<Piece>(), rest = text, word_before = ""
  while not rest.is_empty() {
    decreases rest.size
    invariant written_text(pieces).size == text.size - rest.size

    // This is what ties `word_before` to the pieces.
    invariant @ends_with_word(pieces.last(), word_before)

    plain_before = if pieces.last() is some(:plain(plain)) { plain[..] } else { "" }
    doubts_sign = numeral.sign_size(rest) > 0 and @may_precede_hyphen(pieces)
    before = Before { pieces, plain: plain_before, word: word_before, doubts_sign }
    hyphen = if pieces.last() is some(last) { @hyphen_after(last, rest) } else { none }
    (piece, last_word) = @first_piece(rest, text.size - rest.size, before, hyphen)
    prove text[text.size - rest.size..] == rest
    prove @is_in_place(piece, text, written_text(pieces).size)
    proof reads_rightly(self, pieces.last(), piece, word_before)
    rest = rest[piece.written().size..]
    word_before = last_word
    pieces.push(piece)
  }

  Reading { pieces }
}

// Returns the byte of the hyphen in the text after this piece, as in 2-3人, 9時-18時 and
// 9時半-18時. There's none if the mark may be a sign.
fn Reader.hyphen_after(self, piece: Piece, text: Str) -> Size? {
  claim if result is some(at) {
    meaning.minus_size(text, at) > 0 and leads_to_hyphen(piece, text.bytes[..at])
  }

  if piece is :plain(_) { return none }

  at = tail.size_at_start(text)
  rest = text[at..]
  if numeral.sign_size(rest) == 0 { return none }

  counter = counter_of(piece)
  if counter.is_empty() {
    return if at == 0 { 0 } else { none }
  }

  // -5度-3度 may be two frosts.
  if numeral.sign_size(piece.written()) > 0 { return none }
  found = try numeral.at_start(rest)
  has_space = numeral.inner_space_size(rest, found.size) > 0
  size = if has_space { @chain_at(rest).size } else { found.size }
  if @counter_at(rest[size..])?.written == counter { at } else { none }
}

// Whether a mark after these pieces may be a hyphen as well as a sign, as in 6時-3度, 6時半-3度 and
// A-3本.
fn Reader.may_precede_hyphen(self, pieces: [Piece]) -> Bool {
  claim if pieces.last() is some(last) and last is not :plain(_) { result }

  last = pieces.last() else return false
  :plain(plain) = last else return true
  if script.ends_in_latin_or_digit(plain) { return true }

  number = pieces.get(pieces.size - 2) else return false
  if @counters.has(plain) { return true }

  // The counter of a number that was left is plain text.
  if number is :unread(_) {
    return @counter_at(plain) is some(counter) and tail.is_tail(plain[counter.written.size..])
  }

  tail.is_tail(plain) and not counter_of(number).is_empty()
}

// Also returns the ordinary word or the counter that the piece ends with, which may be empty.
fn Reader.first_piece(
  self,
  text: Str,
  start: Size,
  before: Before,
  hyphen: Size?,
) -> (Piece, Text) {
  require not text.is_empty()
  proved require if hyphen is some(at) { meaning.minus_size(text, at) > 0 }

  claim text.starts_with(result.0.written()) and not result.0.written().is_empty()
  claim @stands_by(result.0, before.word) and @ends_with_word(result.0, result.1)
  claim if result.0 is :plain(plain) { @hides_no_numeral(plain, plain.size) }
  claim @fits_start(result.0, text, start)
  claim is_all_kana(result.0)
  claim if result.0 is :range(range) { not ends_with_run_of(before.pieces, range.counter) }
  claim if result.0 is not :plain(_) | :unread(_) {
    not meaning.cuts_before_zero(before.plain, result.0.written())
  }

  claim if result.0 is :plain(plain) {
    @leaves_no_sign(text, plain.size)
      or (hyphen is some(at) and plain.size == at + meaning.minus_size(text, at))
  }

  claim if result.0 is not :plain(_) | :unread(_) {
    not before.doubts_sign and numeral.sign_size(text) == meaning.minus_size(text, 0)
  }

  (plain, last_word) = @plain_start(text, hyphen)
  if not plain.is_empty() { return (:plain(plain), last_word) }

  found = numeral.at_start(text) else panic("plain text only stops at a numeral")
  size = if link.size_at(text, found.size) > 0 { @chain_at(text).size } else { found.size }
  piece: Piece = (if size > found.size {
    @joined(text, start, size, before)
  } else {
    Piece.amount(@amount(text, start, found, before))
  }) catch reason {
    :unread(Unread { start, written: text[..size], reason })
  }

  counter = counter_of(piece)
  (piece, counter)
}

fn counter_of(piece: Piece) -> Text {
  match piece {
    :amount(amount) => amount.counter
    :range(range) => range.counter
    :fraction(fraction) => fraction.counter else ""
    :plain(_) | :unread(_) => ""
  }
}

// Returns the text up to its first numeral that isn't in an ordinary word, and the ordinary word
// that it ends with, which may be empty. It stops before the numeral's sign, but not at a hyphen.
fn Reader.plain_start(self, text: Str, hyphen: Size?) -> (Str, Str) {
  proved require if hyphen is some(at) { meaning.minus_size(text, at) > 0 }

  claim @hides_no_numeral(result.0, result.0.size)
  claim result.1.is_empty() or (@ordinary_words.has(result.1) and result.0.ends_with(result.1))
  claim @leaves_no_sign(text, result.0.size)
    or (hyphen is some(at) and result.0.size == at + meaning.minus_size(text, at))
  claim if result.0.is_empty() and not text.is_empty() {
    numeral.begins(text) and if @chain_at(text) returns chain { chain.size > 0 }
  }

  var rest = text, last_word = text[..0]
  var settled = 0  // The words before this stand. Asking again for each would take quadratic time.
  loop {
    invariant @hides_no_numeral(text, text.size - rest.size)

    at = text.size - rest.size

    // A hyphen begins no number, unless it's in an ordinary word that may give way to one.
    is_number = numeral.begins(rest) and (at != hyphen or @ordinary_word_at(rest) is not none)
    found = if is_number {
      @word_past_sign(rest)
    } else {
      @ordinary_word_at(rest).map(word => (word, word.size))
    }

    if is_number {
      if found is none and not numeral.begins_rough_fraction(rest) {
        return (text[..at], last_word)
      }

      // A word, or the 数 of 数分の, is only part of a number if a later numeral is joined to it.
      if at >= settled and (found is not some((_, end)) or link.is_near(rest, end)) {
        chain = @chain_at(rest)
        if chain.size > 0 { return (text[..at], last_word) }
        settled = at + chain.searched
      }
    }

    if found is some((word, end)) {
      proof word_hides_no_numeral(self, text, at + end - word.size, word)
      rest = rest[end..]
      last_word = word
    } else if rest.next_char() is none {
      return (text[..at], last_word)
    } else {
      proof char_hides_no_numeral(self, text, at, text.size - rest.size)
      last_word = ""
    }
  }
}

// Returns the ordinary word that the text begins with, and its end. It may follow what looks like a
// sign, since the numeral in -一緒に is still part of a word.
fn Reader.word_past_sign(self, text: Str) -> (Str, Size)? {
  claim if result is some((word, end)) {
    start = end - word.size
    (start == 0 or start == meaning.minus_size(text, 0))
      and text.is_boundary(end)
      and appears_at(text, word, start)
      and not word.is_empty()
      and @ordinary_words.has(word)
  }

  if @ordinary_word_at(text) is some(word) { return (word, word.size) }

  sign = numeral.sign_size(text)
  if sign == 0 { return none }
  word = try @ordinary_word_at(text[sign..])
  (word, sign + word.size)
}

// Returns the longest ordinary word that the text begins with, unless the amount there is longer
// still. So the word 十分 doesn't hide the amount 十分間, and 八百 doesn't leave the 二人 of
// 八百二人.
fn Reader.ordinary_word_at(self, text: Str) -> Str? {
  claim if result is some(word) {
    text.starts_with(word) and not word.is_empty() and @ordinary_words.has(word)
  }

  for size in reverse 1..=min(@longest_word, text.size) {
    word = text.slice(0, size) else continue
    if not @ordinary_words.has(word) { continue }

    // A gap doesn't join a word to the next number, so the word 109 stands in 109 500円.
    ends_at_gap = begins_with_gap(text[size..])
    found = numeral.at_start(if ends_at_gap { word } else { text }) else return word
    return if size >= found.size + @counter_size(text[found.size..]) { word } else { none }
  }

  none
}

fn begins_with_gap(text: Str) -> Bool { text.first_chars(1).char_list().any(numeral.is_gap) }

fn Reader.counter_size(self, text: Str) -> Size {
  if @counter_at(text) is some(counter) { counter.written.size } else { 0 }
}

// Reads the amount that begins with this numeral, or fails with the reason that it can't.
fn Reader.amount(self, text: Str, start: Size, found: Numeral, before: Before) -> Amount {
  require text.is_boundary(found.size)
  proved require found.stands_for(text[..found.size])

  claim if succeeds {
    text.starts_with(result.written) and result.written.size >= found.size
  }

  claim if succeeds {
    result.start == start and @stands_by_amount(result, before.word)
  }

  claim if succeeds {
    result.written.size == found.size + result.counter.size
      and @is_longest_counter(result.counter, text[found.size..])
  }

  claim if succeeds { not meaning.cuts_before_zero(before.plain, result.written) }
  claim if succeeds { not before.doubts_sign }
  claim if fails reason { @explains(reason, text[..found.size], text[found.size..]) }

  after = text[found.size..]
  counter = @counter_at(after) else fail why_no_counter(after)
  if before.blurs_start(text) { fail Reason.unclear_number }
  number = found.value() catch flaw { fail reason_for(flaw) }

  readings = counter.readings_after(before.word, number)
  Amount {
    start,
    written: text[..found.size + counter.written.size],
    number,
    counter: counter.written,
    kana: readings.first() else fail Reason.no_reading(counter.written),
    alternatives: copy readings[1..],
  }
}

fn why_no_counter(after: Str) -> Reason {
  :unknown_counter(script.likely_counter(after) else return :no_counter)
}

table reason_for(flaw: Flaw) -> Reason {
  :unclear   => :unclear_number
  :too_large => :number_too_large
}

// Returns the longest counter that the text begins with, so that 時間 wins over 時. There's none if
// an ordinary word there is longer, as 本部 is than 本.
fn Reader.counter_at(self, text: Str) -> read Counter? {
  claim if result is some(counter) {
    text.starts_with(counter.written) and identical(@counters.get(counter.written), some(counter))
  }

  claim match result {
    some(counter) => @is_longest_counter(counter.written, text)
    none => not @has_counter(text)
  }

  for size in reverse 1..=min(max(@longest_counter, @longest_word), text.size) {
    invariant every word, _ in @counters {
      if @can_be_counter(word, text) { word.size <= size }
    }

    invariant every word in @ordinary_words {
      if text.starts_with(word) and text.is_boundary(word.size) and word.size > 0 {
        word.size <= size
      }
    }

    word = text.slice(0, size) else continue
    if @counters.get(word) is some(counter) and not script.splits_word(word, text[size..]) {
      return counter
    }

    if @ordinary_words.has(word) { return none }
  }

  none
}
