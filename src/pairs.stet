// Finds the numbers that are joined to each other, and reads a pair of them as a range or a
// fraction.

part of reader

// The numerals that are joined to each other at the start of a text.
data Chain {
  size: Size,      // Up to the end of the last one that isn't in an ordinary word, if there's any.
  searched: Size,  // Up to the start of the last one that was looked at.
}

// An ordinary word gives way if it's joined to a later numeral that isn't in one, however far off.
// So the word 十分 stands in 3分の十分の一部, but not in 3分の十分の一.
fn Reader.chain_at(self, text: Str) -> Chain {
  var at = 0, size = 0, word_end = 0
  loop {
    if word_end <= at and @ordinary_word_at(text[at..]) is some(word) {
      word_end = at + word.size
      if begins_with_gap(text[word_end..]) { break }
    }

    found = numeral.at_start(text[at..]) else break
    end = at + found.size
    if word_end < end or word_end < end + @counter_size(text[end..]) { size = end }

    mark = link.at_start(text[end..]) else break
    if @has_word_across(text, max(end, word_end), end + mark.size) { break }
    at = end + mark.size
  }

  Chain { size, searched: at }
}

// Whether an ordinary word begins in this part of the text and runs on past it, as の一部 does.
fn Reader.has_word_across(self, text: Str, from: Size, to: Size) -> Bool {
  for at in from..to {
    rest = text.slice(at, text.size) else continue
    if @ordinary_word_at(rest) is some(word) and at + word.size > to { return true }
  }

  false
}

// Reads the joined numerals that take up this much of the text, or fails with the reason that it
// can't.
fn Reader.joined(self, text: Str, start: Size, size: Size, before: Before) -> Piece {
  require text.is_boundary(size)

  after = text[size..]
  if not text[..size].contains(link.fraction_mark) {
    counter = @counter_at(after) else fail why_no_counter(after)
    return :range(read_range(text, start, only_pair(text, size, before), counter, before.word))
  }

  // A fraction needs no counter, but it isn't read before one that's unknown.
  counter = @counter_at(after)
  if counter is none
      and @ordinary_word_at(after) is none
      and script.likely_counter(after) is some(guess) {
    fail Reason.unknown_counter(guess)
  }

  :fraction(read_fraction(text, start, only_pair(text, size, before), counter))
}

// Fails unless there are just two numerals, and it's clear where the first begins.
fn only_pair(text: Str, size: Size, before: Before) -> Pair {
  if numeral.is_zero_after_digit(before.plain, text) { fail Reason.unclear_number }
  pair = link.pair_at_start(text) else fail Reason.unclear_number
  if pair.size() != size { fail Reason.unclear_number }
  pair
}

fn read_range(text: Str, start: Size, pair: Pair, counter: Counter, word_before: Str) -> Range {
  (from, to) = pair.range_ends() catch flaw { fail reason_for(flaw) }
  first = term(pair.first_in(text), from, counter.readings_after(word_before, from))
    else fail Reason.no_reading(counter.written)
  second = term(pair.second_in(text), to, counter.readings_after("", to))
    else fail Reason.no_reading(counter.written)

  Range {
    start,
    written: text[..pair.size() + counter.written.size],
    counter: counter.written,
    kana: first.kana + "から" + second.kana,
    first: Frozen.of(first),
    second: Frozen.of(second),
  }
}

fn read_fraction(text: Str, start: Size, pair: Pair, counter: read Counter?) -> Fraction {
  (below, above) = pair.fraction_terms() catch flaw { fail reason_for(flaw) }
  denominator = bare_term(pair.first_in(text), below)
  numerator = if counter is some(known) {
    term(pair.second_in(text), Number { whole: above }, known.regular_readings(above))
      else fail Reason.no_reading(known.written)
  } else {
    bare_term(pair.second_in(text), above)
  }

  Fraction {
    start,
    written: text[..pair.size() + (counter?.written.size else 0)],
    counter: counter?.written,
    kana: denominator.kana + "ぶんの" + numerator.kana,
    denominator: Frozen.of(denominator),
    numerator: Frozen.of(numerator),
  }
}

fn bare_term(written: Str, whole: Whole) -> Term {
  term(written, Number { whole }, phrase.bare_readings(whole))
    else panic("every number can be said")
}

// Returns none if there are no readings.
fn term(written: Str, take number: Number, readings: [Text]) -> Term? {
  Term { written, number, kana: try readings.first(), alternatives: copy readings[1..] }
}
