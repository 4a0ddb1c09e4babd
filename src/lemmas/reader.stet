part of reader

proof fn word_hides_no_numeral(reader: Reader, text: [u8], start: Int, word: Text) {
  require reader.ordinary_words.has(word), appears_at(text, word, start)
  require reader.hides_no_numeral(text, start)

  claim reader.hides_no_numeral(text, start + word.size)
}
