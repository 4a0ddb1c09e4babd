// Tells a minus sign from a hyphen.

part of reader

// Returns the byte of the hyphen in the text after this piece, as in 2-3人, 9時-18時 and
// 9時半-18時. There's none if the mark may be a sign.
fn Reader.hyphen_after(self, piece: Piece, text: Str) -> Size? {
  claim if result is some(at) {
    meaning.minus_size(text, at) > 0 and leads_to_hyphen(piece, text.bytes[..at])
  }

  if piece is :plain(_) { return none }

  at = tail.size_at_start(text)
  rest = text[at..]
  if numeral.sign_size(rest) == 0 { return none }

  counter = counter_of(piece)
  if counter.is_empty() {
    return if at == 0 { 0 } else { none }
  }

  // -5度-3度 may be two frosts.
  if numeral.sign_size(piece.written()) > 0 { return none }
  found = try numeral.at_start(rest)
  has_space = numeral.inner_space_size(rest, found.size) > 0
  size = if has_space { @chain_at(rest).size } else { found.size }
  if @counter_at(rest[size..])?.written == counter { at } else { none }
}

// Whether a mark after these pieces may be a hyphen as well as a sign, as in 6時-3度, 6時半-3度 and
// A-3本.
fn Reader.may_precede_hyphen(self, pieces: [Piece]) -> Bool {
  claim if pieces.last() is some(last) and last is not :plain(_) { result }

  last = pieces.last() else return false
  :plain(plain) = last else return true
  if script.ends_in_latin_or_digit(plain) { return true }

  number = pieces.get(pieces.size - 2) else return false
  if @counters.has(plain) { return true }

  // The counter of a number that was left is plain text.
  if number is :unread(_) {
    return @counter_at(plain) is some(counter) and tail.is_tail(plain[counter.written.size..])
  }

  tail.is_tail(plain) and not counter_of(number).is_empty()
}
