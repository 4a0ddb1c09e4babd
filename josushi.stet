// Turns Japanese numbers and their counter words into spoken kana.

pub module
