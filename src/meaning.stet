// What the characters of a numeral mean. Only claims use this, and it shares nothing with the code
// that they judge.

// The digit that a code point stands for.
pub spec fn digit_of(c: Int) -> Int? {
  match c {
    '0'..='9' => c - '0'
    '０'..='９' => c - '０'
    '〇' | '零' => 0
    '一' | '壱' => 1
    '二' | '弐' => 2
    '三' | '参' => 3
    '四' => 4
    '五' | '伍' => 5
    '六' => 6
    '七' => 7
    '八' => 8
    '九' => 9
    else => none
  }
}

// The number of zeros in the place or the unit that a code point stands for.
pub spec fn zeros_of(c: Int) -> Int? {
  match c {
    '十' | '拾' | '廿' | '卅' => 1
    '百' | '佰' => 2
    '千' | '阡' | '仟' => 3
    '万' | '萬' => 4
    '億' => 8
    '兆' => 12
    '京' => 16
    else => none
  }
}

pub spec fn is_numeral(c: Int) -> Bool { digit_of(c) is not none or zeros_of(c) is not none }

// Whether there's a numeral at this byte. 兆 and 京 only count when they follow one.
pub spec fn has_numeral_at(text: [u8], at: Int) -> Bool {
  0 <= at < text.size
    and utf8_whole(text, at)
    and is_numeral(utf8_point(text, at))
    and utf8_point(text, at) is not '兆' | '京'
}
