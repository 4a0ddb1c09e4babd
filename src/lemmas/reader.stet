part of reader

proof fn word_hides_no_numeral(reader: Reader, text: [u8], start: Int, word: Text) {
  require reader.ordinary_words.has(word), appears_at(text, word, start)
  require reader.hides_no_numeral(text, start)

  claim reader.hides_no_numeral(text, start + word.size)
}

proof fn word_is_found(reader: Reader, text: [u8], start: Int, word: Text) {
  require reader.ordinary_words.has(word), appears_at(text, word, start)

  claim every at in start..start + word.size { reader.is_in_ordinary_word(text, at) }
}

proof fn partner_is_in_word(reader: Reader, text: Str, end: Int, at: Int) {
  require has_partner_at(text, end, at), reader.begins_in_word(text, at)

  claim reader.leaves_no_partner(text, end)
}

proof fn reads_rightly(reader: Reader, previous: Piece?, piece: Piece, word: Text) {
  require reader.ends_with_word(previous, word), reader.stands_by(piece, word)

  claim reader.is_read_rightly(previous, piece)
}

proof fn char_hides_no_numeral(reader: Reader, text: Str, start: Int, end: Int) {
  require 0 <= start < end <= text.size, reader.hides_no_numeral(text, start)
  require utf8_whole(text, start), end == start + utf8_width(text[start])
  require not meaning.has_numeral_at(text, start)

  claim reader.hides_no_numeral(text, end)
}

// The pieces are right for all of the text that comes before `rest`.
spec fn Reader.has_read(self, text: Str, pieces: [Piece], rest: [u8]) -> Bool {
  written_text(pieces) + rest == text.bytes
    and text.is_boundary(text.size - rest.size)
    and @are_right(text, pieces)
}

spec fn Reader.are_right(self, text: Str, pieces: [Piece]) -> Bool {
  opaque

  every at in 0..pieces.size { @may_follow(text, pieces[..at], pieces[at]) }
}

// What `read` claims of each piece.
spec fn Reader.may_follow(self, text: Str, earlier: [Piece], piece: Piece) -> Bool {
  start = written_text(earlier).size
  @is_read_rightly(earlier.last(), piece)
    and is_all_kana(piece)
    and (if piece is :plain(plain) { @hides_no_numeral(plain, plain.size) })
    and @is_in_place(piece, text, start)
    and (if earlier.last() is some(:plain(plain)) and piece is not :plain(_) | :unread(_) {
      not meaning.cuts_before_zero(plain, piece.written())
    })
    and @keeps_sign(earlier.last(), piece, text, start)
    and (if piece is :range(range) { not ends_with_run_of(earlier, range.counter) })
}

proof fn one_more_piece(reader: Reader, text: Str, pieces: [Piece], piece: Piece) {
  require reader.are_right(text, pieces), reader.may_follow(text, pieces, piece)

  claim reader.are_right(text, pieces + [piece])
}

proof fn reads_plain(reader: Reader, text: Str, pieces: [Piece], rest: Str, plain: Text) {
  require reader.has_read(text, pieces, rest), pieces.last() is not some(:plain(_))
  require rest.starts_with(plain), rest.is_boundary(plain.size)
  require reader.hides_no_numeral(plain, plain.size)
  require reader.leaves_no_sign(rest, plain.size)
    or (pieces.last() is some(last) and is_hyphen_after(last, rest, plain.size))

  claim reader.has_read(text, pieces + [Piece.plain(plain)], rest[plain.size..])

  prove text[text.size - rest.size..] == rest

  reads_rightly(
    reader,
    pieces.last(),
    :plain(plain),
    if pieces.last() is some(last) { counter_of(last) } else { "" },
  )
  one_more_piece(reader, text, pieces, :plain(plain))
}

proof fn reads_number(
  reader: Reader,
  text: Str,
  pieces: [Piece],
  rest: Str,
  piece: Piece,
  word: Text,
) {
  require reader.has_read(text, pieces, rest),
    piece is not :plain(_),
    rest.starts_with(piece.written())
  require reader.ends_with_word(pieces.last(), word), reader.stands_by(piece, word)
  require is_all_kana(piece), reader.fits_start(piece, rest, text.size - rest.size)
  require if piece is :range(range) { not ends_with_run_of(pieces, range.counter) }
  require if piece is not :unread(_) and pieces.last() is some(last) {
    if last is :plain(plain) {
      not meaning.cuts_before_zero(plain, piece.written())
    } else {
      meaning.minus_size(rest, 0) == 0
    }
  }

  claim reader.has_read(text, pieces + [piece], rest[piece.written().size..])

  prove text[text.size - rest.size..] == rest

  one_more_piece(reader, text, pieces, piece)
}
