part of reader

proof fn word_hides_no_numeral(reader: Reader, text: [u8], start: Int, word: Text) {
  require reader.ordinary_words.has(word), appears_at(text, word, start)
  require reader.hides_no_numeral(text, start)

  claim reader.hides_no_numeral(text, start + word.size)

  end = start + word.size
  prove appears_at(text[..end], word, start)
  prove every at in start..end { reader.is_in_ordinary_word(text[..end], at) }
  prove every at in 0..start {
    if reader.is_in_ordinary_word(text[..start], at) { reader.is_in_ordinary_word(text[..end], at) }
  } by {
    still_in_word(reader, text, at, start, end)
  }
}

proof fn still_in_word(reader: Reader, text: [u8], at: Int, end: Int, further: Int) {
  require 0 <= end <= further <= text.size, reader.is_in_ordinary_word(text[..end], at)

  claim reader.is_in_ordinary_word(text[..further], at)

  prove every word in reader.ordinary_words {
    every start in 0..=at {
      if appears_at(text[..end], word, start) { appears_at(text[..further], word, start) }
    }
  }
}
