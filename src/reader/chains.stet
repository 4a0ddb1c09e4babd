// Decides whether a number begins at some place in a text, and finds the numerals that are joined
// to it.

part of reader

type Finding = number | word(Word) | character

// Returns what the text begins with. It's at byte `at` of a longer one, in which no chain before
// `settled` has a number. Searching again from each word of such a chain would take quadratic time.
fn Reader.find(self, text: Str, at: Size, edit settled: Int) -> Finding {
  claim if result is :word(word) { 0 < word.end <= text.size }
  claim match result {
    :number => @has_number(text)
    :word(word) => @begins_with_word(text, word)
    :character => not meaning.has_number_at(text, 0)
  }

  start = numeral.start_of(text) else {
    written = @ordinary_word_at(text) else return :character
    return :word(Word { written, end: written.size })
  }

  word = @word_past_sign(text)
  if word is none and start is :number { return :number }

  // Any other numeral is only part of a number if a later one is joined to it.
  if at >= settled and (word is not some(found) or joiner.is_near(text, found.end)) {
    chain = @chain_at(text)
    if chain.size > 0 { return :number }
    settled = at + chain.searched
  }

  :word(word else return :character)
}

// The numerals that are joined to each other at the start of a text, by a joiner or by a space that
// may be inside a number.
data Chain {
  size: Size,      // Up to the end of the last one that isn't in an ordinary word, if there's any.
  searched: Size,  // Up to the start of the last one that was looked at.
}

// An ordinary word gives way if it's joined to a later numeral that isn't in one, however far off.
// So the word 十分 stands in 3分の十分の一部, but not in 3分の十分の一. The 数 of
// 数分の一 needs such a numeral too, so it's plain text in 数分の一部.
fn Reader.chain_at(self, text: Str) -> Chain {
  proved require numeral.begins(text)

  claim result.size == 0 or @ends_numbers(text, result.size)
  claim result.searched <= text.size
  claim if numeral.at_start(text) is some(first) { result.size == 0 or result.size >= first.size }
  claim if not @may_be_plain(text) { result.size > 0 }

  var at = 0, size = 0, word_end = 0
  loop {
    decreases text.size - at
    invariant text.is_boundary(at) and size <= at
    invariant every inside in at..word_end { @is_in_ordinary_word(text, inside) }
    invariant size == 0 or (text.is_boundary(size) and numeral.ends_whole(text, size))
    invariant size == 0 or @leaves_no_partner(text, size) or has_partner_at(text, size, at)
    invariant if at == 0 {
      word_end == 0
    } else {
      numeral.at_start(text) is some(first)
        and (size >= first.size or (size == 0 and @may_be_plain(text)))
        and at > first.size
    }

    if word_end <= at and @word_past_sign(text[at..]) is some(word) {
      word_end = at + word.end
      proof word_is_found(self, text, word_end - word.written.size, word.written)
      if is_set_apart(text, word_end) { break }
    }

    proof if at < word_end and has_partner_at(text, size, at) {
      partner_is_in_word(self, text, size, at)
    }

    found = numeral.joined_at_start(text[at..]) else break
    end = at + found.size
    proof numeral.ends_whole_in_longer(text, at, found.size)
    is_in_word = end <= word_end and end + @counter_size(text[end..]) <= word_end
    if not is_in_word and numeral.start_of(text[at..]) is not some(:rough_denominator) {
      size = end
    }

    at = @partner_at(text, end, word_end) else break
  }

  Chain { size, searched: at }
}

// The text begins with a numeral, and it's a number or is joined to one.
spec fn Reader.has_number(self, text: Str) -> Bool {
  numeral.begins(text) and if @chain_at(text) returns chain { chain.size > 0 }
}

// The numeral that the text begins with isn't a number unless a later one is joined to it.
spec fn Reader.may_be_plain(self, text: Str) -> Bool {
  @word_past_sign(text) is not none or numeral.start_of(text) is some(:rough_denominator)
}

// Returns the start of the numeral that's joined to the one that ends here. There's none if an
// ordinary word such as の一部 begins in the mark, after any earlier word, and runs on past it.
fn Reader.partner_at(self, text: Str, end: Size, word_end: Size) -> Size? {
  require text.is_boundary(end)

  claim match result {
    some(at) => has_partner_at(text, end, at)
    none => @leaves_no_partner(text, end)
  }

  partner = end + joiner.size_at(text, end)
  if partner == end { return none }
  for at in max(end, word_end)..partner {
    rest = text.slice(at, text.size) else continue
    if @ordinary_word_at(rest) is some(word) and at + word.size > partner {
      proof word_is_found(self, text, at, word)
      return none
    }
  }

  partner
}

// If anything is joined to the numeral that ends at `end`, it begins at `at`.
spec fn has_partner_at(text: Str, end: Int, at: Int) -> Bool {
  0 <= end < at and text.is_boundary(at) and every size: Int {
    if meaning.is_joined(text, end, size) { end + size == at and meaning.may_be_joined(text[at..]) }
  }
}
