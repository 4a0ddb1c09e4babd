// What was found in a text.

import ./number { Number }

// A number and its counter, such as 3本.
pub data Amount {
  start: Size,  // In bytes, from the start of the text.
  written: Text,
  number: Number,
  counter: Text,
  kana: Text,                // The usual reading.
  alternatives: List<Text>,  // The other accepted readings.
}

// Two numbers that share a counter, such as 2〜3本. Each end is read with that counter.
pub data Range {
  start: Size,
  written: Text,
  counter: Text,
  kana: Text,  // The usual reading of each end, with から between.
  first: Frozen<Term>,
  second: Frozen<Term>,
}

// Two numbers with 分の between them, such as 3分の1. Only the numerator is read with the counter.
pub data Fraction {
  start: Size,
  written: Text,
  counter: Text?,
  kana: Text,  // The usual reading of each number, with ぶんの between.
  denominator: Frozen<Term>,
  numerator: Frozen<Term>,
}

// One of the two numbers of a range or a fraction. It's held by a pointer, or else every piece of
// every text would take twice the memory.
pub data Term {
  written: Text,   // Just the numeral, with any sign.
  number: Number,  // With any unit that it borrows, as the 4 of 4〜5万円 does.
  kana: Text,
  alternatives: List<Text>,
}

pub type Reason =
  | unknown_counter(Text)  // Holds a guess at the counter, which may run on into the next word.
  | no_counter
  | no_reading(Text)  // This irregular counter has no exception for the number.
  | unclear_number
  | number_too_large

// A number, or several joined ones, left unchanged. What follows stays in the plain text.
pub data Unread { start: Size, written: Text, reason: Reason }

Unread is Shown {
  fn text(self) -> Text {
    problem = match @reason {
      :unknown_counter(word) => "has the unknown counter {word}"
      :no_counter => "has no counter"
      :no_reading(word) => "has no reading with {word}"
      :unclear_number => "isn't clearly one number"
      :number_too_large => "is too large to say"
    }

    "{@written} at byte {@start} {problem}"
  }
}

pub type Piece = plain(Text) | amount(Amount) | range(Range) | fraction(Fraction) | unread(Unread)

pub fn Piece.written(self) -> Str {
  match self {
    :plain(text) => text
    :amount(amount) => amount.written
    :range(range) => range.written
    :fraction(fraction) => fraction.written
    :unread(unread) => unread.written
  }
}

// The whole text, in order.
pub data Reading { pieces: List<Piece> }

// Returns the text with all that was read in its usual kana, and all the rest unchanged.
pub fn Reading.text(self) -> Text {
  claim result.bytes == @pieces.flat_map(piece => match piece {
    :plain(plain) => plain.bytes
    :amount(amount) => amount.kana.bytes
    :range(range) => range.kana.bytes
    :fraction(fraction) => fraction.kana.bytes
    :unread(unread) => unread.written.bytes
  })

  var text = ""
  for piece in @pieces {
    text.add(match piece {
      :amount(amount) => amount.kana[..]
      :range(range) => range.kana[..]
      :fraction(fraction) => fraction.kana[..]
      :plain(_) | :unread(_) => piece.written()
    })
  }

  text
}

pub fn Reading.amounts(self) -> List<Amount> {
  claim every amount: Amount { result.has(amount) == @pieces.has(:amount(amount)) }

  @pieces.filter_map(piece => if piece is :amount(amount) { amount } else { none })
}

pub fn Reading.ranges(self) -> List<Range> {
  claim every range: Range { result.has(range) == @pieces.has(:range(range)) }

  @pieces.filter_map(piece => if piece is :range(range) { range } else { none })
}

pub fn Reading.fractions(self) -> List<Fraction> {
  claim every fraction: Fraction { result.has(fraction) == @pieces.has(:fraction(fraction)) }

  @pieces.filter_map(piece => if piece is :fraction(fraction) { fraction } else { none })
}

pub fn Reading.unread(self) -> List<Unread> {
  claim every unread: Unread { result.has(unread) == @pieces.has(:unread(unread)) }

  @pieces.filter_map(piece => if piece is :unread(unread) { unread } else { none })
}
