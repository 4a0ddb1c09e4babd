// Finds the amounts in a text, and reads them.

part reader/vocabulary, reader/plain, reader/dashes, reader/chains, reader/joined
part reader/spec, lemmas/reader

import ./counter { Counter, InvalidCounter, are_kana }
import ./joiner
import ./meaning
import ./number { Number }
import ./numeral { Numeral }
import ./pair { Pair, pair_at_start, starts_range }
import ./phrase
import ./reading { Amount, Fraction, Piece, Range, Reading, Reason, Term, Unread }
import ./script
import ./tail
import ./value { Flaw }

pub type Reader {
  counters: Map<Text, Counter> = Map(),
  longest_counter: Size = 0,
  ordinary_words: Set<Text> = Set(),
  longest_word: Size = 0,
}
  claim every word, counter in @counters {
    counter.written == word and word.size <= @longest_counter
  }
  claim every word in @ordinary_words { word.size <= @longest_word }

// What comes directly before a number. Each text is empty if there's none.
data Before {
  pieces: [Piece],
  plain: Str,
  word: Str,          // An ordinary word, or the counter of something that was read.
  doubts_sign: Bool,  // The number begins with a mark that may be a hyphen.
}

// Whether it's unclear where the number at the start of the text begins.
fn Before.blurs_start(self, text: Str) -> Bool {
  numeral.is_zero_after_digit(@plain, text) or @doubts_sign
}

// Whether one of the amounts that lead up to the number, with nothing between, has this counter.
fn Before.has_counted(self, counter: Str) -> Bool {
  claim result == ends_with_run_of(@pieces, counter)

  for piece in reverse @pieces {
    :amount(amount) = piece else return false
    if amount.counter == counter { return true }
  }

  false
}

// Splits a text into amounts, ranges, fractions, numbers that couldn't be read, and the plain text
// between them.
pub fn Reader.read(self, text: Str) -> Reading {
  claim written_text(result.pieces) == text.bytes
  claim every at in 0..result.pieces.size {
    @is_read_rightly(result.pieces.get(at - 1), result.pieces[at])
  }

  claim every piece in result.pieces { is_all_kana(piece) }

  claim every piece in result.pieces {
    if piece is :plain(plain) { @hides_no_numeral(plain, plain.size) }
  }

  claim every at, piece in result.pieces {
    @is_in_place(piece, text, written_text(result.pieces[..at]).size)
  }

  // Nothing that's read begins with a zero that may belong with the digit before it, as in
  // 第一〇回.
  claim every at in 1..result.pieces.size {
    if result.pieces[at - 1] is :plain(plain) and result.pieces[at] is not :plain(_) | :unread(_) {
      not meaning.cuts_before_zero(plain, result.pieces[at].written())
    }
  }

  claim every at, piece in result.pieces {
    @keeps_sign(result.pieces.get(at - 1), piece, text, written_text(result.pieces[..at]).size)
  }

  // A range never takes in the end of a date or a time, as it would in 4月29〜5月.
  claim every at, piece in result.pieces {
    if piece is :range(range) { not ends_with_run_of(result.pieces[..at], range.counter) }
  }

  claim terminates
  claim never panics

  var pieces = List<Piece>(), rest = text, word_before = ""
  while not rest.is_empty() {
    decreases rest.size
    invariant written_text(pieces).size == text.size - rest.size

    // This is what ties `word_before` to the pieces.
    invariant @ends_with_word(pieces.last(), word_before)

    plain_before = if pieces.last() is some(:plain(plain)) { plain[..] } else { "" }
    doubts_sign = numeral.sign_size(rest) > 0 and @may_precede_hyphen(pieces)
    before = Before { pieces, plain: plain_before, word: word_before, doubts_sign }
    hyphen = if pieces.last() is some(last) { @hyphen_after(last, rest) } else { none }
    (piece, last_word) = @first_piece(rest, text.size - rest.size, before, hyphen)
    prove text[text.size - rest.size..] == rest
    prove @is_in_place(piece, text, written_text(pieces).size)
    proof reads_rightly(self, pieces.last(), piece, word_before)
    rest = rest[piece.written().size..]
    word_before = last_word
    pieces.push(piece)
  }

  Reading { pieces }
}

// Also returns the ordinary word or the counter that the piece ends with, which may be empty.
fn Reader.first_piece(
  self,
  text: Str,
  start: Size,
  before: Before,
  hyphen: Size?,
) -> (Piece, Text) {
  require not text.is_empty()
  proved require if hyphen is some(at) { meaning.minus_size(text, at) > 0 }

  claim text.starts_with(result.0.written()) and not result.0.written().is_empty()
  claim @stands_by(result.0, before.word) and @ends_with_word(result.0, result.1)
  claim if result.0 is :plain(plain) { @hides_no_numeral(plain, plain.size) }
  claim @fits_start(result.0, text, start)
  claim is_all_kana(result.0)
  claim if result.0 is :range(range) { not ends_with_run_of(before.pieces, range.counter) }
  claim if result.0 is not :plain(_) | :unread(_) {
    not meaning.cuts_before_zero(before.plain, result.0.written())
  }

  claim if result.0 is :plain(plain) {
    @leaves_no_sign(text, plain.size)
      or (hyphen is some(at) and plain.size == at + meaning.minus_size(text, at))
  }

  claim if result.0 is not :plain(_) | :unread(_) {
    not before.doubts_sign and numeral.sign_size(text) == meaning.minus_size(text, 0)
  }

  (plain, last_word) = @plain_start(text, hyphen)
  if not plain.is_empty() { return (:plain(plain), last_word) }

  found = numeral.at_start(text) else panic("plain text only stops at a numeral")
  size = if joiner.size_at(text, found.size) > 0 { @chain_at(text).size } else { found.size }
  piece: Piece = (if size > found.size {
    @joined(text, start, size, before)
  } else {
    Piece.amount(@amount(text, start, found, before))
  }) catch reason {
    :unread(Unread { start, written: text[..size], reason })
  }

  counter = counter_of(piece)
  (piece, counter)
}

fn counter_of(piece: Piece) -> Text {
  match piece {
    :amount(amount) => amount.counter
    :range(range) => range.counter
    :fraction(fraction) => fraction.counter else ""
    :plain(_) | :unread(_) => ""
  }
}

// Reads the amount that begins with this numeral, or fails with the reason that it can't.
fn Reader.amount(self, text: Str, start: Size, found: Numeral, before: Before) -> Amount {
  require text.is_boundary(found.size)
  proved require found.stands_for(text[..found.size])

  claim if succeeds {
    text.starts_with(result.written) and result.written.size >= found.size
  }

  claim if succeeds {
    result.start == start and @stands_by_amount(result, before.word)
  }

  claim if succeeds {
    result.written.size == found.size + result.counter.size
      and @is_longest_counter(result.counter, text[found.size..])
  }

  claim if succeeds { not meaning.cuts_before_zero(before.plain, result.written) }
  claim if succeeds { not before.doubts_sign }
  claim if fails reason { @explains(reason, text[..found.size], text[found.size..]) }

  after = text[found.size..]
  counter = @counter_at(after) else fail why_no_counter(after)
  if before.blurs_start(text) { fail Reason.unclear_number }
  number = found.value() catch flaw { fail reason_for(flaw) }

  readings = counter.readings_after(before.word, number)
  Amount {
    start,
    written: text[..found.size + counter.written.size],
    number,
    counter: counter.written,
    kana: readings.first() else fail Reason.no_reading(counter.written),
    alternatives: copy readings[1..],
  }
}

fn why_no_counter(after: Str) -> Reason {
  :unknown_counter(script.likely_counter(after) else return :no_counter)
}

table reason_for(flaw: Flaw) -> Reason {
  :unclear   => :unclear_number
  :too_large => :number_too_large
}
