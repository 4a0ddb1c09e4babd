// Finds the numbers that are joined to each other, and reads a pair of them as a range.

part of reader

// The numerals that are joined to each other at the start of a text.
data Chain {
  size: Size,      // Up to the end of the last one that isn't in an ordinary word, if there's any.
  searched: Size,  // Up to the start of the last one that was looked at.
}

// An ordinary word gives way if it's joined to a later numeral that isn't in one, however far off.
// So the word 十分 stands in 3分の十分の一部, but not in 3分の十分の一.
fn Reader.chain_at(self, text: Str) -> Chain {
  var at = 0, size = 0, word_end = 0
  loop {
    if word_end <= at and @ordinary_word_at(text[at..]) is some(word) {
      word_end = at + word.size
      if begins_with_gap(text[word_end..]) { break }
    }

    found = numeral.at_start(text[at..]) else break
    end = at + found.size
    if word_end < end or word_end < end + @counter_size(text[end..]) { size = end }

    mark = link.at_start(text[end..]) else break
    if @has_word_across(text, max(end, word_end), end + mark.size) { break }
    at = end + mark.size
  }

  Chain { size, searched: at }
}

// Whether an ordinary word begins in this part of the text and runs on past it, as の一部 does.
fn Reader.has_word_across(self, text: Str, from: Size, to: Size) -> Bool {
  for at in from..to {
    rest = text.slice(at, text.size) else continue
    if @ordinary_word_at(rest) is some(word) and at + word.size > to { return true }
  }

  false
}

// Reads the joined numerals that take up this much of the text, or fails with the reason that it
// can't.
fn Reader.joined(self, text: Str, start: Size, size: Size, before: Before) -> Piece {
  require text.is_boundary(size)

  after = text[size..]
  counter = @counter_at(after) else fail why_no_counter(after)
  :range(read_range(text, start, only_pair(text, size, before), counter, before.word))
}

// Fails unless there are just two numerals, and it's clear where the first begins.
fn only_pair(text: Str, size: Size, before: Before) -> Pair {
  if numeral.is_zero_after_digit(before.plain, text) { fail Reason.unclear_number }
  pair = link.pair_at_start(text) else fail Reason.unclear_number
  if pair.size() != size { fail Reason.unclear_number }
  pair
}

fn read_range(text: Str, start: Size, pair: Pair, counter: Counter, word_before: Str) -> Range {
  (from, to) = pair.range_ends() catch flaw { fail reason_for(flaw) }
  first = term(text[..pair.first.size], from, counter.readings_after(word_before, from))
    else fail Reason.no_reading(counter.written)
  second = term(
    text[pair.size() - pair.second.size..pair.size()],
    to,
    counter.readings_after("", to),
  ) else fail Reason.no_reading(counter.written)

  Range {
    start,
    written: text[..pair.size() + counter.written.size],
    counter: counter.written,
    kana: first.kana + "から" + second.kana,
    first,
    second,
  }
}

// Returns none if there are no readings.
fn term(written: Str, take number: Number, readings: [Text]) -> Term? {
  Term { written, number, kana: try readings.first(), alternatives: copy readings[1..] }
}
