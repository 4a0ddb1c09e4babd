// Finds the amounts in a text, and reads them.

part pairs, lemmas/reader

import ./counter { Counter, InvalidCounter, are_kana }
import ./link { Pair }
import ./meaning
import ./number { Number }
import ./numeral { Numeral }
import ./phrase
import ./reading { Amount, Fraction, Piece, Range, Reading, Reason, Term, Unread }
import ./script
import ./tail
import ./value { Flaw }

pub type Reader {
  counters: Map<Text, Counter> = Map(),
  longest_counter: Size = 0,
  ordinary_words: Set<Text> = Set(),
  longest_word: Size = 0,
}
  claim every word, counter in @counters {
    counter.written == word and word.size <= @longest_counter
  }
  claim every word in @ordinary_words { word.size <= @longest_word }

// `ordinary_words` are words that only look like an amount or a counter, such as 統一, 三日月 and
// 本部. Fails if two counters are written alike, or one would be taken for part of its number.
pub fn Reader.new(counters: [Counter], ordinary_words: [Str] = []) -> Reader fails InvalidCounter {
  // The reader knows just the counters and the words that it was given.
  claim if succeeds {
    every counter in counters {
      identical(result.counters.get(counter.written), some(counter))
    }
  }

  claim if succeeds {
    every word, _ in result.counters { counters.any(counter => counter.written == word) }
  }

  claim if succeeds {
    every word: Text { result.ordinary_words.has(word) == ordinary_words.has(word) }
  }

  claim fails == any at in 0..counters.size { clashes(counters, at) }

  var reader = Reader {}
  for at, counter in counters {
    invariant every word, _ in reader.counters {
      any before in 0..at { counters[before].written == word }
    }

    invariant every before in 0..at {
      identical(reader.counters.get(counters[before].written), some(counters[before]))
    }

    written = counter.written
    if reader.counters.has(written) {
      fail InvalidCounter { counter: written, fault: :repeated_counter }
    }

    if begins_with_numeral(written) {
      fail InvalidCounter { counter: written, fault: :begins_with_numeral }
    }

    reader.counters[written] = counter
    reader.longest_counter = max(reader.longest_counter, written.size)
  }

  for word in ordinary_words {
    reader.ordinary_words.add(word)
    reader.longest_word = max(reader.longest_word, word.size)
  }

  reader
}

// The counter at this position would be taken for part of its number, or repeats an earlier one.
spec fn clashes(counters: [Counter], at: Int) -> Bool {
  require 0 <= at < counters.size

  word = counters[at].written
  (utf8_chars(word).first() is some(first) and meaning.is_numeral(first))
    or any before in 0..at { counters[before].written == word }
}

fn begins_with_numeral(word: Str) -> Bool {
  claim result == (utf8_chars(word).first() is some(first) and meaning.is_numeral(first))

  word.char_list().first() is some(first) and numeral.is_numeral(first)
}

// What comes directly before a number. Each text is empty if there's none.
data Before {
  pieces: [Piece],
  plain: Str,
  word: Str,          // An ordinary word, or the counter of something that was read.
  doubts_sign: Bool,  // The number begins with a mark that may be a hyphen.
}

// Whether it's unclear where the number at the start of the text begins.
fn Before.blurs_start(self, text: Str) -> Bool {
  numeral.is_zero_after_digit(@plain, text) or @doubts_sign
}

// Whether one of the amounts that lead up to the number, with nothing between, has this counter.
fn Before.has_counted(self, counter: Str) -> Bool {
  claim result == ends_with_run_of(@pieces, counter)

  for piece in reverse @pieces {
    :amount(amount) = piece else return false
    if amount.counter == counter { return true }
  }

  false
}

// Splits a text into amounts, ranges, fractions, numbers that couldn't be read, and the plain text
// between them.
pub fn Reader.read(self, text: Str) -> Reading {
  claim written_text(result.pieces) == text.bytes
  claim every at in 0..result.pieces.size {
    @is_read_rightly(result.pieces.get(at - 1), result.pieces[at])
  }

  claim every piece in result.pieces { is_all_kana(piece) }

  claim every piece in result.pieces {
    if piece is :plain(plain) { @hides_no_numeral(plain, plain.size) }
  }

  claim every at, piece in result.pieces {
    @is_in_place(piece, text, written_text(result.pieces[..at]).size)
  }

  // Nothing that's read begins with a zero that may belong with the digit before it, as in
  // 第一〇回.
  claim every at in 1..result.pieces.size {
    if result.pieces[at - 1] is :plain(plain) and result.pieces[at] is not :plain(_) | :unread(_) {
      not meaning.cuts_before_zero(plain, result.pieces[at].written())
    }
  }

  claim every at, piece in result.pieces {
    @keeps_sign(result.pieces.get(at - 1), piece, text, written_text(result.pieces[..at]).size)
  }

  // A range never takes in the end of a date or a time, as it would in 4月29〜5月.
  claim every at, piece in result.pieces {
    if piece is :range(range) { not ends_with_run_of(result.pieces[..at], range.counter) }
  }

  claim terminates
  claim never panics

  var pieces = List<Piece>(), rest = text, word_before = ""
  while not rest.is_empty() {
    decreases rest.size
    invariant written_text(pieces).size == text.size - rest.size

    // This is what ties `word_before` to the pieces.
    invariant @ends_with_word(pieces.last(), word_before)

    plain_before = if pieces.last() is some(:plain(plain)) { plain[..] } else { "" }
    doubts_sign = numeral.sign_size(rest) > 0 and @may_precede_hyphen(pieces)
    before = Before { pieces, plain: plain_before, word: word_before, doubts_sign }
    hyphen = if pieces.last() is some(last) { @hyphen_after(last, rest) } else { none }
    (piece, last_word) = @first_piece(rest, text.size - rest.size, before, hyphen)
    prove text[text.size - rest.size..] == rest
    prove @is_in_place(piece, text, written_text(pieces).size)
    proof reads_rightly(self, pieces.last(), piece, word_before)
    rest = rest[piece.written().size..]
    word_before = last_word
    pieces.push(piece)
  }

  Reading { pieces }
}

// The pieces end with an amount that has this counter, and then nothing but amounts.
spec fn ends_with_run_of(pieces: [Piece], counter: Str) -> Bool {
  opaque

  any at in 0..pieces.size {
    pieces[at] is :amount(amount)
      and amount.counter == counter
      and every later in at..pieces.size { pieces[later] is :amount(_) }
  }
}

spec fn written_text(pieces: [Piece]) -> [u8] {
  pieces.flat_map(piece => match piece {
    :plain(plain) => plain.bytes
    :amount(amount) => amount.written.bytes
    :range(range) => range.written.bytes
    :fraction(fraction) => fraction.written.bytes
    :unread(unread) => unread.written.bytes
  })
}

spec fn is_all_kana(piece: Piece) -> Bool {
  match piece {
    :amount(amount) => are_kana([amount.kana] + amount.alternatives)
    :range(range) => is_kana_pair(range.kana, range.first, range.second)
    :fraction(fraction) => is_kana_pair(fraction.kana, fraction.denominator, fraction.numerator)
    :plain(_) | :unread(_) => true
  }
}

spec fn is_kana_pair(both: Text, first: Term, second: Term) -> Bool {
  are_kana([both])
    and are_kana([first.kana] + first.alternatives)
    and are_kana([second.kana] + second.alternatives)
}

spec fn Reader.is_read_rightly(self, previous: Piece?, piece: Piece) -> Bool {
  opaque

  any word: Text { @ends_with_word(previous, word) and @stands_by(piece, word) }
}

// An exception after a word may only go by this one. It's empty if there's none.
spec fn Reader.ends_with_word(self, piece: Piece?, word: Str) -> Bool {
  match piece {
    some(:plain(plain)) => word.is_empty() or (@ordinary_words.has(word) and plain.ends_with(word))
    some(:amount(amount)) => word == amount.counter
    some(:range(range)) => word == range.counter
    some(:fraction(fraction)) => word == (fraction.counter else "")
    some(:unread(_)) | none => word.is_empty()
  }
}

spec fn Reader.stands_by(self, piece: Piece, word_before: Str) -> Bool {
  match piece {
    :amount(amount) => @stands_by_amount(amount, word_before)
    :range(range) =>
      @counters.get(range.counter) is some(counter) and is_range_of(range, counter, word_before)
    :fraction(fraction) => match fraction.counter {
      some(word) => @counters.get(word) is some(counter) and is_fraction_of(fraction, counter)
      none => is_fraction_of(fraction, none)
    }
    :plain(_) | :unread(_) => true
  }
}

// The amount is a spelling of its number and then one of the user's counters. Its readings depend
// only on those two and the word before them, and so not on how the number was written.
spec fn Reader.stands_by_amount(self, amount: Amount, word_before: Str) -> Bool {
  @counters.get(amount.counter) is some(counter)
    and amount.written.ends_with(amount.counter)
    and meaning.spells(
      meaning.marks(amount.written.bytes[..amount.written.size - amount.counter.size]),
      amount.number,
    )
    and [amount.kana] + amount.alternatives == counter.readings_after(word_before, amount.number)
}

// A number's sign isn't left behind in the plain text before it. But a mark directly after another
// number, or after its counter, may be a hyphen, and is never spoken as a sign. One after a
// counter's tail may be a hyphen too.
spec fn Reader.keeps_sign(self, previous: Piece?, piece: Piece, text: Str, start: Int) -> Bool {
  opaque

  follows_number = previous is some(last) and last is not :plain(_)
  text.is_boundary(start) and match piece {
    :plain(plain) => @leaves_no_sign(text[start..], plain.size)
      or (previous is some(last) and is_hyphen_after(last, text[start..], plain.size))
    :unread(_) => true
    :amount(_) | :range(_) | :fraction(_) =>
      not follows_number or meaning.minus_size(text[start..], 0) == 0
  }
}

// This much of the text is just a mark, or a tail and a mark if the piece has a counter.
spec fn is_hyphen_after(piece: Piece, text: [u8], size: Int) -> Bool {
  any at in 0..size {
    size == at + meaning.minus_size(text, at) and leads_to_hyphen(piece, text[..at])
  }
}

spec fn leads_to_hyphen(piece: Piece, between: [u8]) -> Bool {
  piece is not :plain(_)
    and (between.size == 0 or (not counter_of(piece).is_empty() and meaning.is_tail(between)))
}

// If a sign seems to end at this byte, directly before a numeral, it ends an ordinary word.
spec fn Reader.leaves_no_sign(self, text: [u8], end: Int) -> Bool {
  0 <= end <= text.size and every at in 0..end {
    if at + meaning.minus_size(text, at) == end and meaning.has_numeral_at(text, end) {
      @is_in_ordinary_word(text, end - 1)
    }
  }
}

// The piece has the right start, and agrees with the text that follows its numeral.
spec fn Reader.is_in_place(self, piece: Piece, text: Str, start: Int) -> Bool {
  opaque

  text.is_boundary(start) and @fits_start(piece, text[start..], start)
}

spec fn Reader.fits_start(self, piece: Piece, text: Str, start: Int) -> Bool {
  match piece {
    :plain(_) => true
    :amount(amount) =>
      amount.start == start and @ends_with_counter(text, amount.written.size, amount.counter)
    :range(range) =>
      range.start == start and @ends_with_counter(text, range.written.size, range.counter)
    :fraction(fraction) => {
      size = fraction.written.size
      fraction.start == start and match fraction.counter {
        some(counter) => @ends_with_counter(text, size, counter)
        none => @ends_numbers(text, size) and not @has_counter(text[size..])
      }
    }
    :unread(unread) => {
      size = unread.written.size
      unread.start == start
        and @ends_numbers(text, size)
        and @explains(unread.reason, text[..size], text[size..])
    }
  }
}

spec fn Reader.ends_with_counter(self, text: Str, end: Int, counter: Text) -> Bool {
  size = end - counter.size
  @ends_numbers(text, size)
    and @is_longest_counter(counter, text[size..])
    and not meaning.cuts_digits(counter, text[size..].bytes[counter.size..])
}

// A numeral ends at this byte, and no other is joined to it.
spec fn Reader.ends_numbers(self, text: Str, size: Int) -> Bool {
  size > 0
    and text.is_boundary(size)
    and numeral.ends_whole(text, size)
    and @leaves_no_partner(text, size)
}

// If the second number of a range or a fraction seems to follow, or the rest of this number after a
// space, it's in an ordinary word.
spec fn Reader.leaves_no_partner(self, text: [u8], end: Int) -> Bool {
  require 0 <= end <= text.size

  every size: Int {
    if meaning.is_joined(text, end, size) { @begins_in_word(text, end + size) }
  }
}

// The number at this byte has its sign or its first numeral in an ordinary word.
spec fn Reader.begins_in_word(self, text: [u8], at: Int) -> Bool {
  @is_in_ordinary_word(text, at) or @is_in_ordinary_word(text, at + meaning.minus_size(text, at))
}

// A counter is called missing or unknown exactly when none of the user's follows the numerals,
// unless they have a 分の and so may not need one.
spec fn Reader.explains(self, reason: Reason, written: Str, after: Str) -> Bool {
  match reason {
    :unknown_counter(_) | :no_counter => not @has_counter(after)
    :no_reading(word) => @is_longest_counter(word, after) and not @counters[word].has_class()
    :unclear_number | :number_too_large => @has_counter(after) or written.contains("分の")
  }
}

spec fn Reader.has_counter(self, text: Str) -> Bool {
  any word, _ in @counters { @can_be_counter(word, text) }
}

spec fn Reader.is_longest_counter(self, word: Text, text: Str) -> Bool {
  @counters.has(word) and @can_be_counter(word, text) and every other, _ in @counters {
    if @can_be_counter(other, text) { other.size <= word.size }
  }
}

// The text begins with the word, and that isn't just the start of a longer one.
spec fn Reader.can_be_counter(self, word: Str, text: Str) -> Bool {
  text.starts_with(word)
    and text.is_boundary(word.size)
    and not script.splits_word(word, text[word.size..])
    and every longer in @ordinary_words {
      if text.starts_with(longer) and text.is_boundary(longer.size) { longer.size <= word.size }
    }
}

// Each numeral before this byte is in one of the user's ordinary words.
spec fn Reader.hides_no_numeral(self, text: [u8], end: Int) -> Bool {
  require 0 <= end <= text.size

  every at in 0..end {
    if meaning.has_numeral_at(text, at) { @is_in_ordinary_word(text[..end], at) }
  }
}

spec fn Reader.is_in_ordinary_word(self, text: [u8], at: Int) -> Bool {
  any word in @ordinary_words {
    any start in 0..=at { appears_at(text, word, start) and at < start + word.size }
  }
}

// Returns the byte of the hyphen in the text after this piece, as in 2-3人, 9時-18時 and
// 9時半-18時. There's none if the mark may be a sign.
fn Reader.hyphen_after(self, piece: Piece, text: Str) -> Size? {
  claim if result is some(at) {
    meaning.minus_size(text, at) > 0 and leads_to_hyphen(piece, text.bytes[..at])
  }

  if piece is :plain(_) { return none }

  at = tail.size_at_start(text)
  rest = text[at..]
  if numeral.sign_size(rest) == 0 { return none }

  counter = counter_of(piece)
  if counter.is_empty() {
    return if at == 0 { 0 } else { none }
  }

  // -5度-3度 may be two frosts.
  if numeral.sign_size(piece.written()) > 0 { return none }
  found = try numeral.at_start(rest)
  has_space = numeral.inner_space_size(rest, found.size) > 0
  size = if has_space { @chain_at(rest).size } else { found.size }
  if @counter_at(rest[size..])?.written == counter { at } else { none }
}

// Whether a mark after these pieces may be a hyphen as well as a sign, as in 6時-3度, 6時半-3度 and
// A-3本.
fn Reader.may_precede_hyphen(self, pieces: [Piece]) -> Bool {
  claim if pieces.last() is some(last) and last is not :plain(_) { result }

  last = pieces.last() else return false
  :plain(plain) = last else return true
  if script.ends_in_latin_or_digit(plain) { return true }

  number = pieces.get(pieces.size - 2) else return false
  if @counters.has(plain) { return true }

  // The counter of a number that was left is plain text.
  if number is :unread(_) {
    return @counter_at(plain) is some(counter) and tail.is_tail(plain[counter.written.size..])
  }

  tail.is_tail(plain) and not counter_of(number).is_empty()
}

// Also returns the ordinary word or the counter that the piece ends with, which may be empty.
fn Reader.first_piece(
  self,
  text: Str,
  start: Size,
  before: Before,
  hyphen: Size?,
) -> (Piece, Text) {
  require not text.is_empty()
  proved require if hyphen is some(at) { meaning.minus_size(text, at) > 0 }

  claim text.starts_with(result.0.written()) and not result.0.written().is_empty()
  claim @stands_by(result.0, before.word) and @ends_with_word(result.0, result.1)
  claim if result.0 is :plain(plain) { @hides_no_numeral(plain, plain.size) }
  claim @fits_start(result.0, text, start)
  claim is_all_kana(result.0)
  claim if result.0 is :range(range) { not ends_with_run_of(before.pieces, range.counter) }
  claim if result.0 is not :plain(_) | :unread(_) {
    not meaning.cuts_before_zero(before.plain, result.0.written())
  }

  claim if result.0 is :plain(plain) {
    @leaves_no_sign(text, plain.size)
      or (hyphen is some(at) and plain.size == at + meaning.minus_size(text, at))
  }

  claim if result.0 is not :plain(_) | :unread(_) {
    not before.doubts_sign and numeral.sign_size(text) == meaning.minus_size(text, 0)
  }

  (plain, last_word) = @plain_start(text, hyphen)
  if not plain.is_empty() { return (:plain(plain), last_word) }

  found = numeral.at_start(text) else panic("plain text only stops at a numeral")
  size = if link.size_at(text, found.size) > 0 { @chain_at(text).size } else { found.size }
  piece: Piece = (if size > found.size {
    @joined(text, start, size, before)
  } else {
    Piece.amount(@amount(text, start, found, before))
  }) catch reason {
    :unread(Unread { start, written: text[..size], reason })
  }

  counter = counter_of(piece)
  (piece, counter)
}

fn counter_of(piece: Piece) -> Text {
  match piece {
    :amount(amount) => amount.counter
    :range(range) => range.counter
    :fraction(fraction) => fraction.counter else ""
    :plain(_) | :unread(_) => ""
  }
}

// Returns the text up to its first numeral that isn't in an ordinary word, and the ordinary word
// that it ends with, which may be empty. It stops before the numeral's sign, but not at a hyphen.
fn Reader.plain_start(self, text: Str, hyphen: Size?) -> (Str, Str) {
  proved require if hyphen is some(at) { meaning.minus_size(text, at) > 0 }

  claim @hides_no_numeral(result.0, result.0.size)
  claim result.1.is_empty() or (@ordinary_words.has(result.1) and result.0.ends_with(result.1))
  claim @leaves_no_sign(text, result.0.size)
    or (hyphen is some(at) and result.0.size == at + meaning.minus_size(text, at))
  claim if result.0.is_empty() and not text.is_empty() {
    numeral.begins(text) and if @chain_at(text) returns chain { chain.size > 0 }
  }

  var rest = text, last_word = text[..0]
  var settled = 0  // The words before this stand. Asking again for each would take quadratic time.
  loop {
    invariant @hides_no_numeral(text, text.size - rest.size)

    at = text.size - rest.size

    // A hyphen begins no number, unless it's in an ordinary word that may give way to one.
    is_number = numeral.begins(rest) and (at != hyphen or @ordinary_word_at(rest) is not none)
    found = if is_number {
      @word_past_sign(rest)
    } else {
      @ordinary_word_at(rest).map(word => (word, word.size))
    }

    if is_number {
      if found is none and not numeral.begins_rough_fraction(rest) {
        return (text[..at], last_word)
      }

      // A word, or the 数 of 数分の, is only part of a number if a later numeral is joined to it.
      if at >= settled and (found is not some((_, end)) or link.is_near(rest, end)) {
        chain = @chain_at(rest)
        if chain.size > 0 { return (text[..at], last_word) }
        settled = at + chain.searched
      }
    }

    if found is some((word, end)) {
      proof word_hides_no_numeral(self, text, at + end - word.size, word)
      rest = rest[end..]
      last_word = word
    } else if rest.next_char() is none {
      return (text[..at], last_word)
    } else {
      proof char_hides_no_numeral(self, text, at, text.size - rest.size)
      last_word = ""
    }
  }
}

// Returns the ordinary word that the text begins with, and its end. It may follow what looks like a
// sign, since the numeral in -一緒に is still part of a word.
fn Reader.word_past_sign(self, text: Str) -> (Str, Size)? {
  claim if result is some((word, end)) {
    start = end - word.size
    (start == 0 or start == meaning.minus_size(text, 0))
      and text.is_boundary(end)
      and appears_at(text, word, start)
      and not word.is_empty()
      and @ordinary_words.has(word)
  }

  if @ordinary_word_at(text) is some(word) { return (word, word.size) }

  sign = numeral.sign_size(text)
  if sign == 0 { return none }
  word = try @ordinary_word_at(text[sign..])
  (word, sign + word.size)
}

// Returns the longest ordinary word that the text begins with, unless the amount there is longer
// still. So the word 十分 doesn't hide the amount 十分間, and 八百 doesn't leave the 二人 of
// 八百二人.
fn Reader.ordinary_word_at(self, text: Str) -> Str? {
  claim if result is some(word) {
    text.starts_with(word) and not word.is_empty() and @ordinary_words.has(word)
  }

  for size in reverse 1..=min(@longest_word, text.size) {
    word = text.slice(0, size) else continue
    if not @ordinary_words.has(word) { continue }

    // A gap doesn't join a word to the next number, so the word 109 stands in 109 500円.
    ends_at_gap = begins_with_gap(text[size..])
    found = numeral.at_start(if ends_at_gap { word } else { text }) else return word
    return if size >= found.size + @counter_size(text[found.size..]) { word } else { none }
  }

  none
}

fn begins_with_gap(text: Str) -> Bool { text.first_chars(1).char_list().any(numeral.is_gap) }

fn Reader.counter_size(self, text: Str) -> Size {
  if @counter_at(text) is some(counter) { counter.written.size } else { 0 }
}

// Reads the amount that begins with this numeral, or fails with the reason that it can't.
fn Reader.amount(self, text: Str, start: Size, found: Numeral, before: Before) -> Amount {
  require text.is_boundary(found.size)
  proved require found.stands_for(text[..found.size])

  claim if succeeds {
    text.starts_with(result.written) and result.written.size >= found.size
  }

  claim if succeeds {
    result.start == start and @stands_by_amount(result, before.word)
  }

  claim if succeeds {
    result.written.size == found.size + result.counter.size
      and @is_longest_counter(result.counter, text[found.size..])
  }

  claim if succeeds { not meaning.cuts_before_zero(before.plain, result.written) }
  claim if succeeds { not before.doubts_sign }
  claim if fails reason { @explains(reason, text[..found.size], text[found.size..]) }

  after = text[found.size..]
  counter = @counter_at(after) else fail why_no_counter(after)
  if before.blurs_start(text) { fail Reason.unclear_number }
  number = found.value() catch flaw { fail reason_for(flaw) }

  readings = counter.readings_after(before.word, number)
  Amount {
    start,
    written: text[..found.size + counter.written.size],
    number,
    counter: counter.written,
    kana: readings.first() else fail Reason.no_reading(counter.written),
    alternatives: copy readings[1..],
  }
}

fn why_no_counter(after: Str) -> Reason {
  :unknown_counter(script.likely_counter(after) else return :no_counter)
}

table reason_for(flaw: Flaw) -> Reason {
  :unclear   => :unclear_number
  :too_large => :number_too_large
}

// Returns the longest counter that the text begins with, so that 時間 wins over 時. There's none if
// an ordinary word there is longer, as 本部 is than 本.
fn Reader.counter_at(self, text: Str) -> read Counter? {
  claim if result is some(counter) {
    text.starts_with(counter.written) and identical(@counters.get(counter.written), some(counter))
  }

  claim match result {
    some(counter) => @is_longest_counter(counter.written, text)
    none => not @has_counter(text)
  }

  for size in reverse 1..=min(max(@longest_counter, @longest_word), text.size) {
    invariant every word, _ in @counters {
      if @can_be_counter(word, text) { word.size <= size }
    }

    invariant every word in @ordinary_words {
      if text.starts_with(word) and text.is_boundary(word.size) and word.size > 0 {
        word.size <= size
      }
    }

    word = text.slice(0, size) else continue
    if @counters.get(word) is some(counter) and not script.splits_word(word, text[size..]) {
      return counter
    }

    if @ordinary_words.has(word) { return none }
  }

  none
}
