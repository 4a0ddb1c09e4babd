// A joiner is a mark that makes two numbers into a range or a fraction: 〜, ～, ~ or 分の.

import ./meaning
import ./numeral

pub const fraction_mark = "分の"

const joiners = ["〜", "～", "~", fraction_mark]

// Returns the joiner that the text begins with, if a numeral follows it.
pub fn at_start(text: Str) -> Str? {
  claim if result is some(mark) {
    text.starts_with(mark)
      and text.is_boundary(mark.size)
      and meaning.begins_with_joiner(text, mark.size)
      and numeral.begins(text[mark.size..])
  }

  claim every size: Int {
    if meaning.begins_with_joiner(text, size) and meaning.has_number_at(text, size) {
      result is some(mark) and mark.size == size
    }
  }

  for mark in joiners {
    if text.strip_prefix(mark) is some(rest) and numeral.begins(rest) { return text[..mark.size] }
  }

  none
}

// Returns the size of the joiner or the space that joins the numeral that ends at this byte to
// another, or 0 if there's none.
pub fn size_at(text: Str, end: Size) -> Size {
  require text.is_boundary(end)

  claim text.is_boundary(end + result)
  claim every size: Int {
    if meaning.is_joined(text, end, size) {
      result == size and size > 0 and meaning.may_be_joined(text[end + size..])
    }
  }

  at_start(text[end..])?.size else numeral.inner_space_size(text, end)
}

// Whether a joiner begins in this much of the text, or directly after it.
pub fn is_near(text: Str, size: Size) -> Bool {
  for at in 1..=size {
    if text.slice(at, text.size) is some(rest) and at_start(rest) is not none { return true }
  }

  false
}
