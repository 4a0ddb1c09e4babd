// Reads joined numerals as a range or a fraction.

part of reader

// Reads the joined numerals that take up this much of the text, or fails with the reason that it
// can't.
fn Reader.joined(
  self,
  text: Str,
  start: Size,
  size: Size,
  before: Before,
  earlier: [Piece],
) -> Piece {
  require text.is_boundary(size)
  proved require @ends_numbers(text, size)

  claim if succeeds {
    result is :range(_) | :fraction(_)
      and text.starts_with(result.written())
      and result.written().size >= size
  }

  claim if succeeds { @stands_by(result, before.word) and is_all_kana(result) }
  claim if succeeds { @fits_start(result, text, start) }
  claim if succeeds { not meaning.cuts_before_zero(before.plain, result.written()) }
  claim if succeeds { before.dash is not some(:in_doubt) }
  claim if succeeds and result is :range(range) { not ends_with_run_of(earlier, range.counter) }

  claim if fails reason { @explains(reason, text[..size], text[size..]) }

  after = text[size..]
  counter = @counter_at(after)
  if counter is none {
    // A fraction needs no counter, but it isn't read before one that's unknown.
    reason = why_no_counter(after)
    may_be_bare = reason is :no_counter or @ordinary_word_at(after) is not none
    if not (may_be_bare and text[..size].contains(joiner.fraction_mark)) { fail reason }
  }

  pair = only_pair(text, size, before)
  if pair.mark == joiner.fraction_mark {
    return :fraction(read_fraction(text, start, pair, counter))
  }

  known = counter else fail why_no_counter(after)

  // The 29 of 4月29〜5月5日 is a day, and not a month.
  if has_just_counted(earlier, known.written) { fail Reason.unclear_number }
  :range(read_range(text, start, pair, known, before.word))
}

// Whether one of the amounts that the pieces end with, with nothing between, has this counter.
fn has_just_counted(pieces: [Piece], counter: Str) -> Bool {
  claim result == ends_with_run_of(pieces, counter)

  for piece in reverse pieces {
    :amount(amount) = piece else return false
    if amount.counter == counter { return true }
  }

  false
}

// Fails unless there are just two numerals, and it's clear where the first begins.
fn only_pair(text: Str, size: Size, before: Before) -> Pair {
  claim if succeeds { result.is_start_of(text) and result.size() == size }
  claim if succeeds { not meaning.cuts_before_zero(before.plain, text) }
  claim if fails reason { reason is :unclear_number }

  if before.blurs_start(text) { fail Reason.unclear_number }
  pair = pair_at_start(text) else fail Reason.unclear_number
  if pair.size() != size { fail Reason.unclear_number }
  pair
}

fn read_range(text: Str, start: Size, pair: Pair, counter: Counter, word_before: Str) -> Range {
  proved require pair.is_start_of(text) and meaning.is_range_mark(pair.mark)
  proved require text[pair.size()..].starts_with(counter.written)

  claim if succeeds {
    is_range_of(result, counter, word_before) and is_all_kana(:range(result))
  }

  claim if succeeds {
    result.start == start and result.written == text.bytes[..pair.size() + counter.written.size]
  }

  claim if fails reason { is_about_numbers(reason, counter) }

  (from, to) = pair.range_ends() catch flaw { fail reason_for(flaw) }
  first = term(pair.first_in(text), from, counter.readings_after(word_before, from))
    else fail Reason.no_reading(counter.written)
  second = term(pair.second_in(text), to, counter.readings_after("", to))
    else fail Reason.no_reading(counter.written)

  Range {
    start,
    written: text[..pair.size() + counter.written.size],
    counter: counter.written,
    kana: first.kana + "から" + second.kana,
    first: Frozen.of(first),
    second: Frozen.of(second),
  }
}

fn read_fraction(text: Str, start: Size, pair: Pair, counter: read Counter?) -> Fraction {
  proved require pair.is_start_of(text) and pair.mark == "分の"
  proved require text[pair.size()..].starts_with(counter?.written else "")

  claim if succeeds {
    is_fraction_of(result, counter) and is_all_kana(:fraction(result))
  }

  claim if succeeds {
    result.start == start
      and result.written == text.bytes[..pair.size() + (counter?.written.size else 0)]
  }

  claim if fails reason { is_about_numbers(reason, counter) }

  (below, above) = pair.fraction_terms() catch flaw { fail reason_for(flaw) }
  denominator = bare_term(pair.first_in(text), below)
  numerator = if counter is some(known) {
    term(pair.second_in(text), above, phrase.with_sign(above, known.regular_readings(above.whole)))
      else fail Reason.no_reading(known.written)
  } else {
    bare_term(pair.second_in(text), above)
  }

  Fraction {
    start,
    written: text[..pair.size() + (counter?.written.size else 0)],
    counter: counter?.written,
    kana: denominator.kana + "ぶんの" + numerator.kana,
    denominator: Frozen.of(denominator),
    numerator: Frozen.of(numerator),
  }
}

spec fn is_about_numbers(reason: Reason, counter: read Counter?) -> Bool {
  match reason {
    :unclear_number | :number_too_large => true
    :no_reading(word) => counter is some(known) and known.written == word and not known.has_class()
    :unknown_counter(_) | :no_counter => false
  }
}

fn bare_term(written: Str, number: Number) -> Term {
  readings = phrase.with_sign(number, phrase.bare_readings(number.whole))
  term(written, number, readings) else panic("every number can be said")
}

// Returns none if there are no readings.
fn term(written: Str, take number: Number, readings: [Text]) -> Term? {
  Term { written, number, kana: try readings.first(), alternatives: copy readings[1..] }
}
