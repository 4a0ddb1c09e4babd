// Finds the plain text that comes before a number.

part of reader

// What comes between one number and the next.
data Before {
  plain: Str,   // It may be empty.
  word: Text,   // The ordinary word or the counter directly before the number, which may be empty.
  dash: Dash?,  // What the dash that the number begins with means. It's never a hyphen.
}

// Whether it's unclear where the number at the start of the text begins.
fn Before.blurs_start(self, text: Str) -> Bool {
  numeral.is_zero_after_digit(@plain, text) or @dash is some(:in_doubt)
}

// Returns what comes before the first number in the text, or all of it if there's none. `previous`
// is the number that the text follows.
fn Reader.before_number(self, text: Str, previous: read Piece?) -> Before {
  from text, self
  proved require previous is not some(:plain(_))

  claim text.starts_with(result.plain) and text.is_boundary(result.plain.size)
  claim @hides_no_numeral(result.plain, result.plain.size)
  claim result.plain.size == text.size or @has_number(text[result.plain.size..])
  claim if result.plain.is_empty() {
    @ends_with_word(previous, result.word)
  } else {
    @ends_with_word(Piece.plain(result.plain), result.word)
  }

  claim @leaves_no_sign(text, result.plain.size)
    or (previous is some(last) and is_hyphen_after(last, text, result.plain.size))
  claim if previous is not none and result.plain.is_empty() and numeral.sign_size(text) > 0 {
    result.dash is some(:in_doubt)
  }

  // The plain text goes on past a hyphen.
  var start = 0
  loop {
    decreases text.size - start
    invariant start == 0 or (previous is some(last) and is_hyphen_after(last, text, start))

    (plain, last_word) = @plain_start(text, start)
    rest = text[plain.size..]
    dash_size = numeral.sign_size(rest)
    dash = if dash_size > 0 { @dash_at(rest, previous, plain) } else { none }
    if dash is not some(:hyphen) {
      word = if plain.is_empty() and previous is some(last) { counter_of(last) } else { last_word }
      return Before { plain, word, dash }
    }

    start = plain.size + dash_size
  }
}

// Returns the text up to the first number from this byte on, without that number's dash. Also
// returns the ordinary word that it ends with, which may be empty.
fn Reader.plain_start(self, text: Str, start: Size) -> (Str, Str) {
  from text, self
  require text.is_boundary(start)
  proved require @hides_no_numeral(text, start)

  claim text.starts_with(result.0) and text.is_boundary(result.0.size) and result.0.size >= start
  claim @hides_no_numeral(text, result.0.size)
  claim result.1.is_empty() or (@ordinary_words.has(result.1) and result.0.ends_with(result.1))
  claim result.0.size == start or @leaves_no_sign(text, result.0.size)
  claim result.0.size == text.size or @has_number(text[result.0.size..])

  var rest = text[start..], last_word = text[..0], settled = 0
  loop {
    invariant @hides_no_numeral(text, text.size - rest.size)

    at = text.size - rest.size
    match @find(rest, at, edit settled) {
      :number => return (text[..at], last_word)
      :word(word) => {
        proof word_hides_no_numeral(self, text, at + word.end - word.written.size, word.written)
        rest = rest[word.end..]
        last_word = word.written
      }
      :character => {
        if rest.next_char() is none { return (text, last_word) }
        proof char_hides_no_numeral(self, text, at, text.size - rest.size)
        last_word = ""
      }
    }
  }
}
