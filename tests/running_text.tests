// Builds running text out of parts whose meaning is known, and expects the reader to find just
// those parts. Nothing comes between one part and the next, unless the two would mean something
// else.

import josushi { Amount, Counter, Digit, Number, Piece, Reader, Reason, Unread, Whole }
import /src/scribe { all_spellings, usual_spellings }

// Chooses one item of a list.
type Pick = u8
type Decimals = List<Digit> where it.size <= 3

data Numeral { whole: Whole, decimals: Decimals, spelling: Pick }

type Part =
  | counted(Numeral, Pick)
  | with_unknown_counter(Numeral, Pick)
  | with_no_counter(Numeral, Pick)
  | unclear(Pick, Pick)
  | too_large(Pick, Pick)
  | ordinary_word(Pick)
  | prose(Pick)

type Parts = List<Part> where it.size <= 12

fn counters() -> List<Counter> {
  [
    Counter("本", "ほん", :h_to_b),
    Counter("分", "ふん", :h_to_p),
    Counter("人", "にん", :plain, [
      :whole(2, ["ふたり"]),
      :ending(4, ["よにん"]),
      :after("時", 2, ["ペア"]),
      :after("一緒", 2, ["ペア"]),
    ]),
    Counter("日", "にち", :plain, [:whole(3, ["みっか"])]),
    Counter("時", "じ", :plain),
    Counter("時間", "じかん", :plain),
    Counter("トン", "トン", :t),
    Counter("m", "メートル", :plain),
    Counter("m2", "へいべい", :plain),
    Counter.irregular("つ", [:whole(1, ["ひとつ"])]),
  ]
}

// These begin or end with a numeral, begin with a counter, or look just like an amount.
const ordinary_words = ["統一", "持参", "一緒", "万全", "三日月", "十分", "本部"]
const unknown_counters = ["頭", "キロ", "%", "mg", "m²", "m³", "トンネル", "本部"]
const breaks = ["。", "は", "の", " ", "〜", "\n", "😀"]
const prose = ["猫が", "東京", "兆し", "何本", "本", "、", ",", "．", "・", "点", "○", "です。"]

const unclear_numerals = [
  "1/2", "10:30", "二三", "五六百", "12、000", "1,2", "〇〇万", "1万20000", "数千万",
]

const too_large_numerals = ["100000000000000000000", "10000京", "一二三四五．六京"]

fn pick<T: Copy>(items: [T], choice: Pick) -> T { items[Int(choice) % items.size] }

fn Numeral.written(self) -> Text {
  // The usual spellings are picked twice as often.
  pick(usual_spellings(@whole, @decimals) + all_spellings(@whole, @decimals), @spelling)
}

// A text, and the pieces that it's meant as.
data Draft {
  text: Text = "",
  pieces: List<Piece> = [],
  // The counter that was read, or the ordinary word, that the text ends with.
  last_word: Text = "",
}

fn Draft.add_plain(edit self, plain: Str) {
  @text.add(plain)
  @last_word = if ordinary_words.has(plain) { plain } else { "" }
  if edit @pieces.last() is some(:plain(before)) {
    before.add(plain)
  } else {
    @pieces.push(:plain(plain))
  }
}

fn Draft.add_unread(edit self, numeral: Str, take reason: Reason, after: Str) {
  @pieces.push(:unread(Unread { start: @text.size, written: numeral, reason }))
  @text.add(numeral)
  @add_plain(after)
}

fn Draft.add_counted(edit self, numeral: Numeral, counter: Counter) {
  written = numeral.written() + counter.written
  is_two_people = counter.written == "人" and numeral.whole == 2 and numeral.decimals.is_empty()
  readings: List<Text> = if is_two_people and @last_word is "時" | "一緒" {
    ["ペア"]
  } else {
    counter.decimal_readings(numeral.whole, numeral.decimals)
  }

  if ordinary_words.has(written) {
    @add_plain(written)
  } else if ["統一", "持参"].any(word => @text.ends_with(word)) and written.starts_with("〇") {
    if counter.written == "m2" {
      // A counter is only taken with an amount, so its 2 is a number here. A full stop ends that.
      @add_unread(numeral.written(), :unclear_number, "m")
      @add_unread("2", :no_counter, "。")
    } else {
      @add_unread(numeral.written(), :unclear_number, counter.written)
    }
  } else if readings.is_empty() {
    @add_unread(numeral.written(), :no_reading(counter.written), counter.written)
  } else {
    @pieces.push(:amount(Amount {
      start: @text.size,
      written,
      number: Number { whole: numeral.whole, decimals: numeral.decimals },
      counter: counter.written,
      kana: readings[0],
      alternatives: copy readings[1..],
    }))

    @text.add(written)
    @last_word = counter.written
  }
}

fn Draft.add(edit self, part: Part) {
  match part {
    :counted(numeral, counter) => @add_counted(numeral, pick(counters(), counter))
    :with_unknown_counter(numeral, choice) => {
      word = pick(unknown_counters, choice)
      @add_unread(numeral.written(), :unknown_counter(word), word)
    }
    :with_no_counter(numeral, after) =>
      @add_unread(numeral.written(), :no_counter, pick(breaks, after))
    :unclear(numeral, counter) => @add_unread(
      pick(unclear_numerals, numeral),
      :unclear_number,
      pick(["本", "時間", "つ"], counter),
    )
    :too_large(numeral, counter) => @add_unread(
      pick(too_large_numerals, numeral),
      :number_too_large,
      pick(["本", "時間", "つ"], counter),
    )
    :ordinary_word(word) => @add_plain(pick(ordinary_words, word))
    :prose(words) => @add_plain(pick(prose, words))
  }
}

// A guess at a counter may run on into the next word, so this cuts it back to the one that was
// meant.
fn with_short_guess(piece: Piece) -> Piece {
  if piece is :unread(unread) and unread.reason is :unknown_counter(guess) {
    if unknown_counters.first_where(word => guess.starts_with(word)) is some(word) {
      return :unread(Unread { ..unread, reason: :unknown_counter(word) })
    }
  }

  piece
}

fn begins_with_digit(text: Str) -> Bool {
  text.char_list().first() is some('0'..='9' | '０'..='９')
}

fn begins_with_three_digits(text: Str) -> Bool {
  chars = text.char_list()
  (chars.find_where(c => c is not '0'..='9' | '０'..='９') else chars.size) == 3
}

// Whether the number would take in what's next, across one space.
fn goes_on(number: Str, next: Draft) -> Bool {
  large = "百佰千阡万億兆京".char_list()
  is_number = next.pieces[0] is not :plain(_)
  if is_number and large.any(scale => number.ends_with("{scale}")) {
    return not next.text.starts_with("数")
  }

  large.any(scale => next.text.starts_with("{scale}")) and not ordinary_words.has(next.text)
}

// Whether a space has to come before this part.
fn would_join(draft: Draft, part: Part) -> Bool {
  before = draft.text
  var next = Draft {}
  next.add(part)

  // One space may be inside a number, and it takes a second to keep the two apart.
  if draft.pieces[..] is [.., :unread(number), :plain(" ")] and goes_on(number.written, next) {
    return true
  }

  // A 2 by itself makes m into m2, and another digit makes m2 into m.
  if before.ends_with("m") {
    return next.text.strip_prefix("2") is some(rest) and not begins_with_digit(rest)
  }

  // A 〜 between two numbers makes a range.
  if before.ends_with("〜") { return next.pieces[0] is not :plain(_) }

  if before.ends_with("m2") { return begins_with_digit(next.text) }

  // One space may mark off thousands, and it takes a second to keep the numbers apart.
  if before.char_list()[..] is [.., '0'..='9' | '０'..='９', ' '] {
    return begins_with_three_digits(next.text)
  }

  // A circle is no bullet in ○十 or ○．五.
  first = next.text.first_chars(1)
  if before.ends_with("○") and "十百千万兆".contains(first) { return true }
  ["○．", "○・", "○点"].any(end => before.ends_with(end))
    and "○〇一二三四五六七八九壱弐参伍".contains(first)
}

fn expect_found(parts: [Part]) {
  var draft = Draft {}
  for part in parts {
    if would_join(draft, part) { draft.add_plain(" ") }
    draft.add(part)
  }

  reading = Reader(counters(), ordinary_words).read(draft.text)
  expect reading.pieces.map(with_short_guess) == draft.pieces
}

test "running text is read as the parts that it was made of" (parts: Parts) { expect_found(parts) }

test "the digit of a counter is a number of its own after a zero that's left" {
  expect_found([:ordinary_word(0), :counted(Numeral { whole: 0, decimals: [], spelling: 22 }, 8)])
}

// Each choice of each kind, with the numbers that exceptions and ordinary words are about.
fn small_parts() -> List<Part> {
  var parts = List<Part>()
  in_kanji: Pick = 6
  for spelling in [0, in_kanji] {
    parts.push(:counted(Numeral { whole: 0, decimals: [], spelling }, 0))
  }

  for choice in u8(0)..12 {
    for (whole, spelling) in [(2, 0), (3, in_kanji), (10, in_kanji)] {
      parts.push(:counted(Numeral { whole, decimals: [], spelling }, choice))
    }

    numeral = Numeral { whole: 1200, decimals: [], spelling: choice }
    parts.append([
      :with_unknown_counter(numeral, choice),
      :with_no_counter(numeral, choice),
      :unclear(choice, choice),
      :too_large(choice, choice),
      :ordinary_word(choice),
      :prose(choice),
    ])
  }

  parts
}

test "any two small parts are told apart when they're side by side" {
  parts = small_parts()
  for first in parts {
    for second in parts { expect_found([first, second]) }
  }
}
