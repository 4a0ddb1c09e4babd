// Turns Japanese numbers and their counter words into spoken kana.
//
//     reader = josushi.Reader([josushi.Counter("匹", "ひき", :h_to_b)])
//     reader.read("猫が3匹いる").text()  // 猫がさんびきいる

pub module

must only panic explicitly

import ./src/counter
import ./src/number
import ./src/reader
import ./src/reading
import ./src/sound

// Describing counters.
pub type Counter = counter.Counter
pub type Sound = sound.Sound
pub type Exception = counter.Exception
pub type Ending = counter.Ending
pub type InvalidCounter = counter.InvalidCounter
pub type Fault = counter.Fault

// Reading a text.
pub type Reader = reader.Reader
pub type Reading = reading.Reading
pub type Piece = reading.Piece
pub type Amount = reading.Amount
pub type Range = reading.Range
pub type Fraction = reading.Fraction
pub type Term = reading.Term
pub type Unread = reading.Unread
pub type Reason = reading.Reason

// A whole number below 10^20, which is as far as the units 万, 億, 兆 and 京 reach.
pub type Whole = number.Whole
pub type Number = number.Number
pub type Digit = number.Digit
