// The terms that the claims of `Reader.read` are stated in. None of this runs.

part of reader

// The pieces end with an amount that has this counter, and then nothing but amounts.
spec fn ends_with_run_of(pieces: [Piece], counter: Str) -> Bool {
  opaque

  any at in 0..pieces.size {
    pieces[at] is :amount(amount)
      and amount.counter == counter
      and every later in at..pieces.size { pieces[later] is :amount(_) }
  }
}

spec fn written_text(pieces: [Piece]) -> [u8] {
  pieces.flat_map(piece => match piece {
    :plain(plain) => plain.bytes
    :amount(amount) => amount.written.bytes
    :range(range) => range.written.bytes
    :fraction(fraction) => fraction.written.bytes
    :unread(unread) => unread.written.bytes
  })
}

spec fn is_all_kana(piece: Piece) -> Bool {
  match piece {
    :amount(amount) => are_kana([amount.kana] + amount.alternatives)
    :range(range) => is_kana_pair(range.kana, range.first, range.second)
    :fraction(fraction) => is_kana_pair(fraction.kana, fraction.denominator, fraction.numerator)
    :plain(_) | :unread(_) => true
  }
}

spec fn is_kana_pair(both: Text, first: Term, second: Term) -> Bool {
  are_kana([both])
    and are_kana([first.kana] + first.alternatives)
    and are_kana([second.kana] + second.alternatives)
}

spec fn Reader.is_read_rightly(self, previous: Piece?, piece: Piece) -> Bool {
  opaque

  any word: Text { @ends_with_word(previous, word) and @stands_by(piece, word) }
}

// An exception after a word may only go by this one. It's empty if there's none.
spec fn Reader.ends_with_word(self, piece: Piece?, word: Str) -> Bool {
  match piece {
    some(:plain(plain)) => word.is_empty() or (@ordinary_words.has(word) and plain.ends_with(word))
    some(:amount(amount)) => word == amount.counter
    some(:range(range)) => word == range.counter
    some(:fraction(fraction)) => word == (fraction.counter else "")
    some(:unread(_)) | none => word.is_empty()
  }
}

spec fn Reader.stands_by(self, piece: Piece, word_before: Str) -> Bool {
  match piece {
    :amount(amount) => @stands_by_amount(amount, word_before)
    :range(range) =>
      @counters.get(range.counter) is some(counter) and is_range_of(range, counter, word_before)
    :fraction(fraction) => match fraction.counter {
      some(word) => @counters.get(word) is some(counter) and is_fraction_of(fraction, counter)
      none => is_fraction_of(fraction, none)
    }
    :plain(_) | :unread(_) => true
  }
}

// The amount is a spelling of its number and then one of the user's counters. Its readings depend
// only on those two and the word before them, and so not on how the number was written.
spec fn Reader.stands_by_amount(self, amount: Amount, word_before: Str) -> Bool {
  @counters.get(amount.counter) is some(counter)
    and amount.written.ends_with(amount.counter)
    and meaning.spells(
      meaning.marks(amount.written.bytes[..amount.written.size - amount.counter.size]),
      amount.number,
    )
    and [amount.kana] + amount.alternatives == counter.readings_after(word_before, amount.number)
}

// The range is two numerals with a mark between them, and then the counter that each is read with.
spec fn is_range_of(range: Range, counter: Counter, word_before: Str) -> Bool {
  (first, second) = (range.first, range.second)
  range.counter == counter.written
    and (any mark: Text {
      meaning.is_range_mark(mark)
        and range.written == first.written + mark + second.written + range.counter
    })
    and starts_range(first.written, first.number, second.number)
    and meaning.spells(meaning.marks(second.written), second.number)
    and [first.kana] + first.alternatives == counter.readings_after(word_before, first.number)
    and says(second, counter.decimal_readings(second.number.whole, second.number.decimals))
    and range.kana == first.kana + "から" + second.kana
}

// The fraction is two whole numbers with 分の between them, of which the second is the smaller, and
// then any counter.
spec fn is_fraction_of(fraction: Fraction, counter: read Counter?) -> Bool {
  (below, above) = (fraction.denominator, fraction.numerator)
  fraction.counter == counter?.written
    and fraction.written == below.written + "分の" + above.written + (fraction.counter else "")
    and meaning.spells(meaning.marks(below.written), below.number)
    and meaning.spells(meaning.marks(above.written), above.number)
    and below.number.decimals.is_empty()
    and above.number.decimals.is_empty()
    and above.number.whole < below.number.whole
    and says(below, phrase.bare_readings(below.number.whole))
    and says(above, match counter {
      some(known) => known.regular_readings(above.number.whole)
      none => phrase.bare_readings(above.number.whole)
    })
    and fraction.kana == below.kana + "ぶんの" + above.kana
}

// The term has these readings, each after マイナス if it's negative.
spec fn says(said: Term, unsigned: [Text]) -> Bool {
  [said.kana] + said.alternatives
    == if said.number.is_negative {
      unsigned.map(reading => "マイナス" + reading)
    } else {
      unsigned
    }
}

// A number's sign isn't left behind in the plain text before it. But a mark directly after another
// number, or after its counter, may be a hyphen, and is never spoken as a sign. One after a
// counter's tail may be a hyphen too.
spec fn Reader.keeps_sign(self, previous: Piece?, piece: Piece, text: Str, start: Int) -> Bool {
  opaque

  follows_number = previous is some(last) and last is not :plain(_)
  text.is_boundary(start) and match piece {
    :plain(plain) => @leaves_no_sign(text[start..], plain.size)
      or (previous is some(last) and is_hyphen_after(last, text[start..], plain.size))
    :unread(_) => true
    :amount(_) | :range(_) | :fraction(_) =>
      not follows_number or meaning.minus_size(text[start..], 0) == 0
  }
}

// This much of the text is just a mark, or a tail and a mark if the piece has a counter.
spec fn is_hyphen_after(piece: Piece, text: [u8], size: Int) -> Bool {
  any at in 0..size {
    size == at + meaning.minus_size(text, at) and leads_to_hyphen(piece, text[..at])
  }
}

spec fn leads_to_hyphen(piece: Piece, between: [u8]) -> Bool {
  piece is not :plain(_)
    and (between.size == 0 or (not counter_of(piece).is_empty() and meaning.is_tail(between)))
}

// If a sign seems to end at this byte, directly before a numeral, it ends an ordinary word.
spec fn Reader.leaves_no_sign(self, text: [u8], end: Int) -> Bool {
  0 <= end <= text.size and every at in 0..end {
    if at + meaning.minus_size(text, at) == end and meaning.has_numeral_at(text, end) {
      @is_in_ordinary_word(text, end - 1)
    }
  }
}

// The piece has the right start, and agrees with the text that follows its numeral.
spec fn Reader.is_in_place(self, piece: Piece, text: Str, start: Int) -> Bool {
  opaque

  text.is_boundary(start) and @fits_start(piece, text[start..], start)
}

spec fn Reader.fits_start(self, piece: Piece, text: Str, start: Int) -> Bool {
  match piece {
    :plain(_) => true
    :amount(amount) =>
      amount.start == start and @ends_with_counter(text, amount.written.size, amount.counter)
    :range(range) =>
      range.start == start and @ends_with_counter(text, range.written.size, range.counter)
    :fraction(fraction) => {
      size = fraction.written.size
      fraction.start == start and match fraction.counter {
        some(counter) => @ends_with_counter(text, size, counter)
        none => @ends_numbers(text, size) and not @has_counter(text[size..])
      }
    }
    :unread(unread) => {
      size = unread.written.size
      unread.start == start
        and @ends_numbers(text, size)
        and @explains(unread.reason, text[..size], text[size..])
    }
  }
}

spec fn Reader.ends_with_counter(self, text: Str, end: Int, counter: Text) -> Bool {
  size = end - counter.size
  @ends_numbers(text, size)
    and @is_longest_counter(counter, text[size..])
    and not meaning.cuts_digits(counter, text[size..].bytes[counter.size..])
}

// A numeral ends at this byte, and no other is joined to it.
spec fn Reader.ends_numbers(self, text: Str, size: Int) -> Bool {
  size > 0
    and text.is_boundary(size)
    and numeral.ends_whole(text, size)
    and @leaves_no_partner(text, size)
}

// If the second number of a range or a fraction seems to follow, or the rest of this number after a
// space, it's in an ordinary word.
spec fn Reader.leaves_no_partner(self, text: [u8], end: Int) -> Bool {
  require 0 <= end <= text.size

  every size: Int {
    if meaning.is_joined(text, end, size) { @begins_in_word(text, end + size) }
  }
}

// The number at this byte has its sign or its first numeral in an ordinary word.
spec fn Reader.begins_in_word(self, text: [u8], at: Int) -> Bool {
  @is_in_ordinary_word(text, at) or @is_in_ordinary_word(text, at + meaning.minus_size(text, at))
}

// A counter is called missing or unknown exactly when none of the user's follows the numerals,
// unless they have a 分の and so may not need one.
spec fn Reader.explains(self, reason: Reason, written: Str, after: Str) -> Bool {
  match reason {
    :unknown_counter(_) | :no_counter => not @has_counter(after)
    :no_reading(word) => @is_longest_counter(word, after) and not @counters[word].has_class()
    :unclear_number | :number_too_large => @has_counter(after) or written.contains("分の")
  }
}

spec fn Reader.has_counter(self, text: Str) -> Bool {
  any word, _ in @counters { @can_be_counter(word, text) }
}

spec fn Reader.is_longest_counter(self, word: Text, text: Str) -> Bool {
  @counters.has(word) and @can_be_counter(word, text) and every other, _ in @counters {
    if @can_be_counter(other, text) { other.size <= word.size }
  }
}

// The text begins with the word, and that isn't just the start of a longer one.
spec fn Reader.can_be_counter(self, word: Str, text: Str) -> Bool {
  text.starts_with(word)
    and text.is_boundary(word.size)
    and not script.splits_word(word, text[word.size..])
    and every longer in @ordinary_words {
      if text.starts_with(longer) and text.is_boundary(longer.size) { longer.size <= word.size }
    }
}

// Each numeral before this byte is in one of the user's ordinary words.
spec fn Reader.hides_no_numeral(self, text: [u8], end: Int) -> Bool {
  require 0 <= end <= text.size

  every at in 0..end {
    if meaning.has_numeral_at(text, at) { @is_in_ordinary_word(text[..end], at) }
  }
}

spec fn Reader.is_in_ordinary_word(self, text: [u8], at: Int) -> Bool {
  any word in @ordinary_words {
    any start in 0..=at { appears_at(text, word, start) and at < start + word.size }
  }
}
