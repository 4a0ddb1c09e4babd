// Tells a minus sign from a hyphen. A dash is a -, − or － directly before a numeral.

part of reader

type Dash =
  | sign
  | hyphen    // It's plain text.
  | in_doubt  // Its number is left and reported.

// What a dash directly follows, and what that makes it. README.md has the same table.
table Neighbor   | dash: Dash {
  number         | :hyphen    // 2-3人
  same_counter   | :hyphen    // 9時-18時
  other_counter  | :in_doubt  // 6時-3度
  second_counter | :in_doubt  // 3人分-200円
  latin_or_digit | :in_doubt  // A-3本
  anything_else  | :sign      // 前年比-2%
}

// Returns what the dash that the text begins with means. `previous` is the last number before it,
// and `between` is the plain text since then.
fn Reader.dash_at(self, text: Str, previous: read Piece?, between: Str) -> Dash {
  proved require previous is not some(:plain(_))

  claim if result is :hyphen { previous is some(last) and leads_to_hyphen(last, between) }
  claim if previous is not none and between.is_empty() { result is not :sign }

  dash = @neighbor_of_dash(text, previous, between).dash

  // A word such as -1 keeps its dash even when it gives way to a number, as it does in -1〜3.
  if dash is :hyphen and @ordinary_word_at(text) is not none { :in_doubt } else { dash }
}

fn Reader.neighbor_of_dash(self, text: Str, previous: read Piece?, between: Str) -> Neighbor {
  if previous is some(last) {
    if between.is_empty() and counter_of(last).is_empty() { return :number }
    if @closing_counter(last, between) is some(counter) {
      return if @makes_span(last, counter, text) { :same_counter } else { :other_counter }
    }

    // The two may be one counter that the reader doesn't know, as 人 and 分 are in 3人分.
    if @counters.has(between) { return :second_counter }
  }

  if script.ends_in_latin_or_digit(between) { :latin_or_digit } else { :anything_else }
}

// Returns a number's known counter, if the plain text after that is empty or is just a tail. The
// counter of a number that was left is still in the plain text.
fn Reader.closing_counter(self, last: read Piece, plain: Str) -> Str? {
  size = if last is :unread(_) { @counter_size(plain) } else { 0 }
  counter = if last is :unread(_) { plain[..size] } else { counter_of(last) }
  if counter.is_empty() { return none }
  if size == plain.size or tail.is_tail(plain[size..]) { counter } else { none }
}

// Whether a piece and the number that the text begins with are the ends of a span, as in 9時-18時.
// They aren't in -5度-3度, which may be two frosts.
fn Reader.makes_span(self, last: Piece, counter: Str, text: Str) -> Bool {
  if last is :unread(_) or numeral.sign_size(last.written()) > 0 { return false }

  // The counter comes after all of 1億 2000万, but isn't sought past a joiner.
  found = numeral.at_start(text) else return false
  has_space = numeral.inner_space_size(text, found.size) > 0
  size = if has_space { @chain_at(text).size } else { found.size }
  @counter_at(text[size..])?.written == counter
}
