// Finds the amounts in a text, and reads them.

import ./counter { Counter, InvalidCounter }
import ./numeral { Numeral }
import ./reading { Amount, Piece, Reading, Reason, Unread }
import ./script

pub type Reader { counters: Map<Text, Counter>, longest_counter: Size }

// Fails if two counters are written alike, or one would be taken for part of its number.
pub fn Reader.new(counters: [Counter]) -> Reader fails InvalidCounter {
  var reader = Reader { counters: Map(), longest_counter: 0 }
  for counter in counters {
    written = counter.written
    if reader.counters.has(written) {
      fail InvalidCounter { counter: written, fault: :repeated_counter }
    }

    if written.char_list().first() is some(first) and numeral.is_numeral(first) {
      fail InvalidCounter { counter: written, fault: :begins_with_numeral }
    }

    reader.counters[written] = counter
    reader.longest_counter = max(reader.longest_counter, written.size)
  }

  reader
}

// Splits a text into amounts, numbers that couldn't be read, and the plain text between them.
pub fn Reader.read(self, text: Str) -> Reading {
  var pieces = List<Piece>(), rest = text
  while not rest.is_empty() {
    piece = @first_piece(rest, text.size - rest.size)
    rest = rest[piece.written().size..]
    pieces.push(piece)
  }

  Reading { pieces }
}

fn Reader.first_piece(self, text: Str, start: Size) -> Piece {
  found = numeral.at_start(text) else return :plain(up_to_numeral(text))
  :amount(@amount(text, start, found) catch reason {
    return :unread(Unread { start, written: text[..found.size], reason })
  })
}

fn up_to_numeral(text: Str) -> Str {
  var rest = text
  while rest.next_char() is not none and not numeral.begins(rest) {}
  text[..text.size - rest.size]
}

// Reads the amount that begins with this numeral, or fails with the reason that it can't.
fn Reader.amount(self, text: Str, start: Size, found: Numeral) -> Amount {
  after = text[found.size..]
  counter = @counter_at(after)
    else fail Reason.unknown_counter(script.likely_counter(after) else fail Reason.no_counter)

  number = found.value() catch flaw {
    fail match flaw {
      :unclear => Reason.unclear_number
      :too_large => Reason.number_too_large
    }
  }

  readings = counter.decimal_readings(number.whole, number.decimals)
  Amount {
    start,
    written: text[..found.size + counter.written.size],
    number,
    counter: counter.written,
    kana: readings.first() else fail Reason.no_reading(counter.written),
    alternatives: copy readings[1..],
  }
}

// Returns the longest counter that the text begins with, so that 時間 wins over 時.
fn Reader.counter_at(self, text: Str) -> read Counter? {
  for size in reverse 1..=min(@longest_counter, text.size) {
    word = text.slice(0, size) else continue
    if @counters.get(word) is some(counter) and not script.splits_word(word, text[size..]) {
      return counter
    }
  }

  none
}
