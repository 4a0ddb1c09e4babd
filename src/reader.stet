// Reads a text from start to end: some plain text, then a number, and so on.
//
// reader/plain finds the text before the next number. It asks reader/chains where a number begins,
// and reader/dashes whether a dash there is a hyphen. A number is then read here if it's alone, and
// in reader/joined if it isn't. reader/vocabulary makes a Reader and looks up its words.

part reader/plain, reader/chains, reader/dashes, reader/joined, reader/vocabulary
part reader/spec, lemmas/reader

import ./counter { Counter, InvalidCounter, are_kana }
import ./joiner
import ./meaning
import ./number { Number }
import ./numeral { Numeral }
import ./pair { Pair, pair_at_start, starts_range }
import ./phrase
import ./reading { Amount, Fraction, Piece, Range, Reading, Reason, Term, Unread }
import ./script
import ./tail
import ./value { Flaw }

pub type Reader {
  counters: Map<Text, Counter> = Map(),
  longest_counter: Size = 0,
  ordinary_words: Set<Text> = Set(),
  longest_word: Size = 0,
}
  claim every word, counter in @counters {
    counter.written == word and word.size <= @longest_counter
  }
  claim every word in @ordinary_words { word.size <= @longest_word }

// Splits a text into amounts, ranges, fractions, numbers that couldn't be read, and the plain text
// between them.
pub fn Reader.read(self, text: Str) -> Reading {
  claim written_text(result.pieces) == text.bytes
  claim every at in 0..result.pieces.size {
    @is_read_rightly(result.pieces.get(at - 1), result.pieces[at])
  }

  claim every piece in result.pieces { is_all_kana(piece) }

  claim every piece in result.pieces {
    if piece is :plain(plain) { @hides_no_numeral(plain, plain.size) }
  }

  claim every at, piece in result.pieces {
    @is_in_place(piece, text, written_text(result.pieces[..at]).size)
  }

  // Nothing that's read begins with a zero that may belong with the digit before it, as in
  // 第一〇回.
  claim every at in 1..result.pieces.size {
    if result.pieces[at - 1] is :plain(plain) and result.pieces[at] is not :plain(_) | :unread(_) {
      not meaning.cuts_before_zero(plain, result.pieces[at].written())
    }
  }

  claim every at, piece in result.pieces {
    @keeps_sign(result.pieces.get(at - 1), piece, text, written_text(result.pieces[..at]).size)
  }

  // A range never takes in the end of a date or a time, as it would in 4月29〜5月.
  claim every at, piece in result.pieces {
    if piece is :range(range) { not ends_with_run_of(result.pieces[..at], range.counter) }
  }

  claim terminates
  claim never panics

  var pieces = List<Piece>(), rest = text
  while not rest.is_empty() {
    decreases rest.size
    invariant @has_read(text, pieces, rest) and pieces.last() is not some(:plain(_))

    before = @before_number(rest, pieces.last())
    if not before.plain.is_empty() {
      proof reads_plain(self, text, pieces, rest, before.plain)
      pieces.push(:plain(before.plain))
      rest = rest[before.plain.size..]
    }

    if rest.is_empty() { break }

    piece = @number_piece(rest, text.size - rest.size, before, pieces)
    proof reads_number(self, text, pieces, rest, piece, before.word)
    rest = rest[piece.written().size..]
    pieces.push(piece)
  }

  Reading { pieces }
}

// Reads or reports the number that the text begins with, and any that are joined to it. `start` is
// its byte in the whole text, and `earlier` is all the pieces before it.
fn Reader.number_piece(self, text: Str, start: Size, before: Before, earlier: [Piece]) -> Piece {
  proved require @has_number(text)

  claim result is not :plain(_)
  claim text.starts_with(result.written()) and not result.written().is_empty()
  claim @stands_by(result, before.word)
  claim @fits_start(result, text, start)
  claim is_all_kana(result)
  claim if result is :range(range) { not ends_with_run_of(earlier, range.counter) }
  claim if result is not :unread(_) { not meaning.cuts_before_zero(before.plain, result.written()) }
  claim if result is not :unread(_) {
    before.dash is not some(:in_doubt) and numeral.sign_size(text) == meaning.minus_size(text, 0)
  }

  found = numeral.at_start(text) else panic("plain text only stops at a numeral")
  size = if joiner.size_at(text, found.size) > 0 { @chain_at(text).size } else { found.size }
  (if size > found.size {
    @joined(text, start, size, before, earlier)
  } else {
    Piece.amount(@amount(text, start, found, before))
  }) catch reason {
    :unread(Unread { start, written: text[..size], reason })
  }
}

// Reads the amount that begins with this numeral, or fails with the reason that it can't.
fn Reader.amount(self, text: Str, start: Size, found: Numeral, before: Before) -> Amount {
  require text.is_boundary(found.size)
  proved require found.stands_for(text[..found.size])

  claim if succeeds {
    text.starts_with(result.written) and result.written.size >= found.size
  }

  claim if succeeds {
    result.start == start and @stands_by_amount(result, before.word)
  }

  claim if succeeds {
    result.written.size == found.size + result.counter.size
      and @is_longest_counter(result.counter, text[found.size..])
  }

  claim if succeeds { not meaning.cuts_before_zero(before.plain, result.written) }
  claim if succeeds { before.dash is not some(:in_doubt) }
  claim if fails reason { @explains(reason, text[..found.size], text[found.size..]) }

  after = text[found.size..]
  counter = @counter_at(after) else fail why_no_counter(after)
  if before.blurs_start(text) { fail Reason.unclear_number }
  number = found.value() catch flaw { fail reason_for(flaw) }

  readings = counter.readings_after(before.word, number)
  Amount {
    start,
    written: text[..found.size + counter.written.size],
    number,
    counter: counter.written,
    kana: readings.first() else fail Reason.no_reading(counter.written),
    alternatives: copy readings[1..],
  }
}

fn why_no_counter(after: Str) -> Reason {
  :unknown_counter(script.likely_counter(after) else return :no_counter)
}

table reason_for(flaw: Flaw) -> Reason {
  :unclear   => :unclear_number
  :too_large => :number_too_large
}

// It's empty if the piece has none.
fn counter_of(piece: read Piece) -> Str {
  match piece {
    :amount(amount) => amount.counter
    :range(range) => range.counter
    :fraction(fraction) => fraction.counter else ""
    :plain(_) | :unread(_) => ""
  }
}
