// A counter word, and how a number sounds with it.

import ./kana
import ./number { Digit, Number, Whole }
import ./phrase { Phrase }
import ./sound { Sound, Word, row_of }

// The last word of a number, from 1 to 10. That's 4 in 4, 14 and 104, and 10 in 10, 40 and 110.
pub type Ending = Int where 1 <= it <= 10

// An irregular reading of a number and its counter together. Each lists every accepted reading,
// the usual one first.
pub type Exception =
  // For exactly this number: 2人 is ふたり, but 12人 is regular.
  | whole(Whole, List<Text>)
  // For every number that ends so: 4人 is よにん, and 14人 じゅうよにん.
  | ending(Ending, List<Text>)
  // For exactly this number, directly after this word: 1日 is ついたち after 月.
  | after(Text, Whole, List<Text>)

pub type Fault =
  | empty_word
  | not_kana(Text)
  | wrong_sound_class
  | no_readings
  | repeated_exception
  | repeated_counter
  | begins_with_numeral
  | after_empty_word

pub data InvalidCounter { counter: Text, fault: Fault }

InvalidCounter is Shown {
  fn text(self) -> Text {
    problem = match @fault {
      :empty_word => "is empty"
      :not_kana(reading) => "has the reading \"{reading}\", which isn't kana"
      :wrong_sound_class => "doesn't begin with the sound that its class is for"
      :no_readings => "has an exception with no readings"
      :repeated_exception => "has two exceptions for the same number"
      :repeated_counter => "is given twice"
      :begins_with_numeral => "begins with a numeral, which would be read as part of the number"
      :after_empty_word => "has an exception after an empty word"
    }

    "the counter \"{@counter}\" {problem}"
  }
}

type Regular { kana: Text, sound: Sound }
  claim kana.has_only_kana(@kana)

pub type Counter {
  pub readonly written: Text,
  regular: Regular?,
  wholes: Map<Whole, List<Text>> = Map(),
  endings: Map<Word, List<Text>> = Map(),
  after_words: Map<(Text, Whole), List<Text>> = Map(),
}
  claim not @written.is_empty()
  claim every _, readings in @wholes { readings.size > 0 and are_kana(readings) }
  claim every _, readings in @endings { readings.size > 0 and are_kana(readings) }
  claim every key, readings in @after_words {
    key.0.size > 0 and readings.size > 0 and are_kana(readings)
  }

pub spec fn are_kana(readings: [Text]) -> Bool {
  every reading in readings { reading.size > 0 and kana.has_only_kana(reading) }
}

// Makes a counter from how it's written, how it sounds by itself, and its sound class.
pub fn Counter.new(
  written: Str,
  reading: Str,
  sound: Sound,
  exceptions: [Exception] = [],
) -> Counter fails InvalidCounter {
  claim if succeeds { is_made_of(result, written, exceptions) }
  claim if succeeds {
    result.regular is some(word) and word.kana == reading and word.sound == sound
  }

  check_readings(written, [reading])
  if row_of(sound) is some(row) and not row.begins(reading) { refuse(written, :wrong_sound_class) }
  build(written, Regular { kana: reading, sound }, exceptions)
}

// Makes a counter, such as つ, that has no reading for a number that its exceptions leave out.
pub fn Counter.irregular(written: Str, exceptions: [Exception]) -> Counter fails InvalidCounter {
  claim if succeeds {
    is_made_of(result, written, exceptions) and result.regular is none
  }

  build(written, none, exceptions)
}

fn build(written: Str, take regular: Regular?, exceptions: [Exception]) -> Counter {
  claim if succeeds {
    is_made_of(result, written, exceptions) and identical(result.regular, regular)
  }

  if written.is_empty() { refuse(written, :empty_word) }

  var counter = Counter { written, regular }
  for exception in exceptions {
    match exception {
      :whole(whole, readings) => {
        check_readings(written, readings)
        if counter.wholes.has(whole) { refuse(written, :repeated_exception) }
        counter.wholes[whole] = readings
      }
      :ending(ending, readings) => {
        check_readings(written, readings)
        word = phrase.word_for(ending)
        if counter.endings.has(word) { refuse(written, :repeated_exception) }
        counter.endings[word] = readings
      }
      :after(word, whole, readings) => {
        if word.is_empty() { refuse(written, :after_empty_word) }
        check_readings(written, readings)
        if counter.after_words.has((word, whole)) { refuse(written, :repeated_exception) }
        counter.after_words[(word, whole)] = readings
      }
    }
  }

  counter
}

spec fn is_made_of(counter: Counter, written: Str, exceptions: [Exception]) -> Bool {
  counter.written == written
    and lists_only(counter, exceptions)
    and ends_only(counter, exceptions)
    and follows_only(counter, exceptions)
    and lists_all(counter, exceptions)
}

// No exception is dropped, or replaced by a later one.
spec fn lists_all(counter: Counter, exceptions: [Exception]) -> Bool {
  every exception in exceptions {
    match exception {
      :whole(whole, readings) => counter.wholes.get(whole) == readings
      :ending(ending, readings) => counter.endings.get(phrase.word_for(ending)) == readings
      :after(word, whole, readings) => counter.after_words.get((word, whole)) == readings
    }
  }
}

// Each of the counter's whole-number readings was given for that very number.
spec fn lists_only(counter: Counter, exceptions: [Exception]) -> Bool {
  every whole, readings in counter.wholes {
    any exception in exceptions {
      exception is :whole(given, listed) and given == whole and listed == readings
    }
  }
}

// Each of its endings was given as an ending, so none carries ふたり into 12人.
spec fn ends_only(counter: Counter, exceptions: [Exception]) -> Bool {
  every word, readings in counter.endings {
    any exception in exceptions {
      exception is :ending(given, listed) and phrase.word_for(given) == word and listed == readings
    }
  }
}

// Each of its readings after a word was given for that very word and number.
spec fn follows_only(counter: Counter, exceptions: [Exception]) -> Bool {
  every key, readings in counter.after_words {
    any exception in exceptions {
      exception is :after(word, whole, listed) and (word, whole) == key and listed == readings
    }
  }
}

fn check_readings(written: Str, readings: [Text]) {
  claim succeeds == (readings.size > 0 and are_kana(readings))

  if readings.is_empty() { refuse(written, :no_readings) }
  for reading in readings {
    if not kana.is_kana(reading) { refuse(written, :not_kana(reading)) }
  }
}

fn refuse(written: Str, take fault: Fault) -> never {
  fail InvalidCounter { counter: written, fault }
}

// Whether the counter was made with a sound class, and not by `irregular`.
pub spec fn Counter.has_class(self) -> Bool { @regular is not none }

// Returns every accepted reading of a number with this counter, the usual one first. There are
// none if the counter is irregular and has no exception for the number.
pub fn Counter.readings(self, whole: Whole) -> List<Text> {
  claim if @wholes.get(whole) is some(listed) { result == listed }
  claim are_kana(result)
  claim if @has_class() { not result.is_empty() }

  if @wholes.get(whole) is some(listed) { return listed }
  phrase.say_whole(whole).flat_map(way => with_ending(way, @endings, @regular))
}

// The same for a number with digits after its point. No exception applies, since 1.4日 has no
// よっか in it.
pub fn Counter.decimal_readings(self, whole: Whole, decimals: [Digit]) -> List<Text> {
  claim if decimals.is_empty() { result == @readings(whole) }
  claim are_kana(result)
  claim if @has_class() { not result.is_empty() }

  if decimals.is_empty() { return @readings(whole) }
  phrase.say_decimal(whole, decimals).flat_map(way => by_class(way, @regular))
}

// The same for a number that directly follows a word, which is empty if there's none. A minus sign
// is spoken, and comes between the two.
pub fn Counter.readings_after(self, word: Str, number: Number) -> List<Text> {
  claim result
    == if number.is_negative {
      @decimal_readings(number.whole, number.decimals).map(reading => "マイナス" + reading)
    } else if number.decimals.is_empty()
        and @after_words.get((word, number.whole)) is some(listed) {
          listed
        } else {
          @decimal_readings(number.whole, number.decimals)
        }

  claim are_kana(result)
  claim if @has_class() { not result.is_empty() }

  may_follow_word = number.decimals.is_empty() and not number.is_negative
  if may_follow_word and @after_words.get((word, number.whole)) is some(listed) { return listed }

  phrase.with_sign(number, @decimal_readings(number.whole, number.decimals))
}

// The readings that the sound class alone gives, as in a fraction: 3分の2人 has no ふたり in it.
pub fn Counter.regular_readings(self, whole: Whole) -> List<Text> {
  claim are_kana(result)
  claim if @has_class() { not result.is_empty() }

  phrase.say_whole(whole).flat_map(way => by_class(way, @regular))
}

fn with_ending(way: Phrase, endings: Map<Word, List<Text>>, regular: Regular?) -> List<Text> {
  claim if every _, readings in endings { are_kana(readings) } { are_kana(result) }
  claim if regular is not none and every _, readings in endings { readings.size > 0 } {
    result.size > 0
  }

  listed = endings.get(way.last) else return by_class(way, regular)
  listed.map(reading => way.lead + reading)
}

fn by_class(way: Phrase, regular: Regular?) -> List<Text> {
  claim are_kana(result)
  claim if regular is not none { result.size > 0 }

  word = regular else return []
  sound.join(way.last, word.kana, word.sound).map(pair => way.lead + pair.first + pair.second)
}

// An exception for one whole number changes the reading of no other.
pub proof fn whole_exceptions_never_leak(counter: Counter, whole: Whole, decimals: [Digit]) {
  require not counter.wholes.has(whole) or not decimals.is_empty()

  claim counter.decimal_readings(whole, decimals)
    == Counter { ..counter, wholes: Map() }.decimal_readings(whole, decimals)
  claim if decimals.is_empty() {
    counter.readings(whole) == Counter { ..counter, wholes: Map() }.readings(whole)
  }
}

// An exception after a word changes the reading of no other number, and none after another word.
pub proof fn exceptions_after_words_never_leak(counter: Counter, word: Text, number: Number) {
  require word.is_empty()
    or number.is_negative
    or not number.decimals.is_empty()
    or not counter.after_words.has((word, number.whole))

  claim counter.readings_after(word, number) == phrase.with_sign(
    number,
    Counter { ..counter, after_words: Map() }.decimal_readings(number.whole, number.decimals),
  )
}

// No exception for a whole number or an ending changes the reading of a decimal.
pub proof fn decimals_are_regular(counter: Counter, whole: Whole, decimals: [Digit]) {
  require not decimals.is_empty()

  claim counter.decimal_readings(whole, decimals)
    == Counter { ..counter, wholes: Map(), endings: Map() }.decimal_readings(whole, decimals)
}

// No exception of any kind changes the reading of a fraction.
pub proof fn fractions_are_regular(counter: Counter, whole: Whole) {
  claim counter.regular_readings(whole)
    == Counter { written: counter.written, regular: counter.regular }.regular_readings(whole)
}
