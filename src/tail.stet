// What may follow a counter and still belong with its amount, as in 9時半, 3歳児 and 1日(月).

import ./meaning

// Returns the size of the tail that the text begins with, or 0 if there's none.
fn size_at_start(text: Str) -> Size {
  claim text.is_boundary(result)
  claim result == 0 or meaning.is_tail(text[..result])

  var rest = text
  first = rest.next_char() else return 0
  if first is '半' | '目' | '生' | '児' | '頃' { return text.size - rest.size }
  if first is not '(' | '（' { return 0 }

  var size = text.size - rest.size, has_day = false
  while rest.next_char() is some(c) {
    spec seen = utf8_chars(text[..size])

    invariant text.is_boundary(size) and rest == text[size..]
    invariant seen.size > 0 and seen[0] == Int(first) and has_day == (seen.size > 1)
    invariant every at in 1..seen.size { meaning.is_in_weekday(seen[at]) }

    proof meaning.takes_one_char(text, size, Int(c), rest)
    size = text.size - rest.size
    if has_day and c is ')' | '）' { return size }
    if c is not '月' | '火' | '水' | '木' | '金' | '土' | '日' | '曜' | '祝' | '・' { break }
    has_day = true
  }

  0
}

pub fn is_tail(text: Str) -> Bool { not text.is_empty() and size_at_start(text) == text.size }
