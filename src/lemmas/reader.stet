part of reader

proof fn word_hides_no_numeral(reader: Reader, text: [u8], start: Int, word: Text) {
  require reader.ordinary_words.has(word), appears_at(text, word, start)
  require reader.hides_no_numeral(text, start)

  claim reader.hides_no_numeral(text, start + word.size)
}

proof fn word_is_found(reader: Reader, text: [u8], start: Int, word: Text) {
  require reader.ordinary_words.has(word), appears_at(text, word, start)

  claim every at in start..start + word.size { reader.is_in_ordinary_word(text, at) }
}

proof fn partner_is_in_word(reader: Reader, text: Str, end: Int, at: Int) {
  require has_partner_at(text, end, at), reader.begins_in_word(text, at)

  claim reader.leaves_no_partner(text, end)
}

proof fn reads_rightly(reader: Reader, previous: Piece?, piece: Piece, word: Text) {
  require reader.ends_with_word(previous, word), reader.stands_by(piece, word)

  claim reader.is_read_rightly(previous, piece)
}

proof fn char_hides_no_numeral(reader: Reader, text: Str, start: Int, end: Int) {
  require 0 <= start < end <= text.size, reader.hides_no_numeral(text, start)
  require utf8_whole(text, start), end == start + utf8_width(text[start])
  require not meaning.has_numeral_at(text, start)

  claim reader.hides_no_numeral(text, end)
}
