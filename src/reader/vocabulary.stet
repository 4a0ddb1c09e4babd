// Makes a reader from the user's counters and ordinary words, and finds those in a text.

part of reader

// `ordinary_words` are words that only look like an amount or a counter, such as 統一, 三日月 and
// 本部. Fails if two counters are written alike, or one would be taken for part of its number.
pub fn Reader.new(counters: [Counter], ordinary_words: [Str] = []) -> Reader fails InvalidCounter {
  // The reader knows just the counters and the words that it was given.
  claim if succeeds {
    every counter in counters {
      identical(result.counters.get(counter.written), some(counter))
    }
  }

  claim if succeeds {
    every word, _ in result.counters { counters.any(counter => counter.written == word) }
  }

  claim if succeeds {
    every word: Text { result.ordinary_words.has(word) == ordinary_words.has(word) }
  }

  claim fails == any at in 0..counters.size { clashes(counters, at) }

  var reader = Reader {}
  for at, counter in counters {
    invariant every word, _ in reader.counters {
      any before in 0..at { counters[before].written == word }
    }

    invariant every before in 0..at {
      identical(reader.counters.get(counters[before].written), some(counters[before]))
    }

    written = counter.written
    if reader.counters.has(written) {
      fail InvalidCounter { counter: written, fault: :repeated_counter }
    }

    if begins_with_numeral(written) {
      fail InvalidCounter { counter: written, fault: :begins_with_numeral }
    }

    reader.counters[written] = counter
    reader.longest_counter = max(reader.longest_counter, written.size)
  }

  for word in ordinary_words {
    reader.ordinary_words.add(word)
    reader.longest_word = max(reader.longest_word, word.size)
  }

  reader
}

// The counter at this position would be taken for part of its number, or repeats an earlier one.
spec fn clashes(counters: [Counter], at: Int) -> Bool {
  require 0 <= at < counters.size

  word = counters[at].written
  (utf8_chars(word).first() is some(first) and meaning.is_numeral(first))
    or any before in 0..at { counters[before].written == word }
}

fn begins_with_numeral(word: Str) -> Bool {
  claim result == (utf8_chars(word).first() is some(first) and meaning.is_numeral(first))

  word.char_list().first() is some(first) and numeral.is_numeral(first)
}

// Returns the longest counter that the text begins with, so that 時間 wins over 時. There's none if
// an ordinary word there is longer, as 本部 is than 本.
fn Reader.counter_at(self, text: Str) -> read Counter? {
  claim if result is some(counter) {
    text.starts_with(counter.written) and identical(@counters.get(counter.written), some(counter))
  }

  claim match result {
    some(counter) => @is_longest_counter(counter.written, text)
    none => not @has_counter(text)
  }

  for size in reverse 1..=min(max(@longest_counter, @longest_word), text.size) {
    invariant every word, _ in @counters {
      if @can_be_counter(word, text) { word.size <= size }
    }

    invariant every word in @ordinary_words {
      if text.starts_with(word) and text.is_boundary(word.size) and word.size > 0 {
        word.size <= size
      }
    }

    word = text.slice(0, size) else continue
    if @counters.get(word) is some(counter) and not script.splits_word(word, text[size..]) {
      return counter
    }

    if @ordinary_words.has(word) { return none }
  }

  none
}

fn Reader.counter_size(self, text: Str) -> Size {
  if @counter_at(text) is some(counter) { counter.written.size } else { 0 }
}

// Returns the longest ordinary word that the text begins with, unless the amount there is longer
// still. So the word 十分 doesn't hide the amount 十分間, and 八百 doesn't leave the 二人 of
// 八百二人.
fn Reader.ordinary_word_at(self, text: Str) -> Str? {
  claim if result is some(word) {
    text.starts_with(word) and not word.is_empty() and @ordinary_words.has(word)
  }

  for size in reverse 1..=min(@longest_word, text.size) {
    word = text.slice(0, size) else continue
    if not @ordinary_words.has(word) { continue }

    found = numeral.at_start(if is_set_apart(text, size) { word } else { text }) else return word
    return if size >= found.size + @counter_size(text[found.size..]) { word } else { none }
  }

  none
}

// An ordinary word in a text, and the byte that it ends at.
data Word { written: Str, end: Size }

// Returns the ordinary word that the text begins with. It may follow what looks like a sign, since
// the numeral in -一緒に is still part of a word.
fn Reader.word_past_sign(self, text: Str) -> Word? {
  claim if result is some(word) { @begins_with_word(text, word) }

  if @ordinary_word_at(text) is some(written) { return Word { written, end: written.size } }

  sign = numeral.sign_size(text)
  if sign == 0 { return none }
  written = try @ordinary_word_at(text[sign..])
  Word { written, end: sign + written.size }
}

spec fn Reader.begins_with_word(self, text: Str, word: Word) -> Bool {
  start = word.end - word.written.size
  (start == 0 or start == meaning.minus_size(text, 0))
    and text.is_boundary(word.end)
    and appears_at(text, word.written, start)
    and not word.written.is_empty()
    and @ordinary_words.has(word.written)
}

// Whether a space or an apostrophe follows the ordinary word that ends at this byte. Neither joins
// a word to the next number, so the word 109 stands in 109 500円.
fn is_set_apart(text: Str, word_end: Size) -> Bool {
  require text.is_boundary(word_end)

  var rest = text[word_end..]
  rest.next_char() is some(c) and numeral.is_space_or_apostrophe(c)
}
