// Finds the plain text that comes before a number.

part of reader

// Returns the text up to its first numeral that isn't in an ordinary word, and the ordinary word
// that it ends with, which may be empty. It stops before the numeral's sign, but not at a hyphen.
fn Reader.plain_start(self, text: Str, hyphen: Size?) -> (Str, Str) {
  proved require if hyphen is some(at) { meaning.minus_size(text, at) > 0 }

  claim @hides_no_numeral(result.0, result.0.size)
  claim result.1.is_empty() or (@ordinary_words.has(result.1) and result.0.ends_with(result.1))
  claim @leaves_no_sign(text, result.0.size)
    or (hyphen is some(at) and result.0.size == at + meaning.minus_size(text, at))
  claim if result.0.is_empty() and not text.is_empty() {
    numeral.begins(text) and if @chain_at(text) returns chain { chain.size > 0 }
  }

  var rest = text, last_word = text[..0], settled = 0
  loop {
    invariant @hides_no_numeral(text, text.size - rest.size)

    at = text.size - rest.size

    // A hyphen begins no number, unless it's in an ordinary word that may give way to one.
    word = if numeral.begins(rest) and (at != hyphen or @ordinary_word_at(rest) is not none) {
      look_alike = @word_past_sign(rest)
      if @begins_number(rest, at, look_alike, edit settled) { return (text[..at], last_word) }
      look_alike
    } else {
      @ordinary_word_at(rest).map(written => Word { written, end: written.size })
    }

    if word is some(found) {
      proof word_hides_no_numeral(self, text, at + found.end - found.written.size, found.written)
      rest = rest[found.end..]
      last_word = found.written
    } else if rest.next_char() is none {
      return (text[..at], last_word)
    } else {
      proof char_hides_no_numeral(self, text, at, text.size - rest.size)
      last_word = ""
    }
  }
}
