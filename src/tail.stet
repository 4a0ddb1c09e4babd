// What may follow a counter and still belong with its amount, as in 9時半, 3歳児 and 1日(月).

// Returns the size of the tail that the text begins with, or 0 if there's none.
pub fn size_at_start(text: Str) -> Size {
  claim text.is_boundary(result)

  var rest = text
  first = rest.next_char() else return 0
  if first is '半' | '目' | '生' | '児' | '頃' { return text.size - rest.size }
  if first is not '(' | '（' { return 0 }

  var has_day = false
  while rest.next_char() is some(c) {
    if has_day and c is ')' | '）' { return text.size - rest.size }
    if c is not '月' | '火' | '水' | '木' | '金' | '土' | '日' | '曜' | '祝' | '・' { break }
    has_day = true
  }

  0
}

pub fn is_tail(text: Str) -> Bool { not text.is_empty() and size_at_start(text) == text.size }
