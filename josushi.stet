// Turns Japanese numbers and their counter words into spoken kana.

pub module

import ./src/number

// A whole number below 10^20, which is as far as the units 万, 億, 兆 and 京 reach.
pub type Whole = number.Whole
