// Decides whether a mark between two numerals is inside one number, and what it does there.

part of numeral

type Separator =
  | comma
  | list_comma   // 、
  | false_comma  // A space, an apostrophe or an underscore, or a comma and a space.
  | full_stop
  | ten  // 点
  | middle_dot
  | slash  // Or a colon, as in a fraction, a ratio or a time.

// What a separator does inside a numeral. Only a comma and a point have a standard spelling. Any
// other is written as "?", so that value.stet finds no number there, as it finds none in 1万2万.
table Role  | spelling: Str {
  thousands | ","
  point     | "."
  stray     | "?"  // It's in one expression, but not one that can be read, as in 1/2.
  doubtful  | "?"  // It may be in one number or between two, so the numeral is in doubt.
}

// Returns the role of the separator that begins with this character, or none if the numeral ends
// before it. `is_mixed` says that the numeral already has digits of both scripts.
fn take_role(previous: Symbol?, is_mixed: Bool, first: Char, edit rest: Str) -> Role? {
  claim rest.size <= (old rest).size
  claim if result is some(role) {
    marks(role.spelling) == [:other]
      or (marks(role.spelling) == marks_of(Int(first)) and rest == old rest)
  }

  claim if result is not none { rest == old rest or is_after_space(old rest, rest) }
  claim if result is none and utf8_chars(old rest).first() is some(beyond) {
    every last: Int {
      if is_kind_of(previous, last) {
        not meaning.is_inner_mark(last, Int(first), beyond)
          and not meaning.may_mark_thousands(last, Int(first), utf8_chars(old rest))
      }
    }
  }

  separator = try take_separator(first, edit rest)

  // Once the scripts are mixed, punctuation joins whichever of them comes next.
  joins_any = is_mixed and separator is not :false_comma
  role_of(if joins_any { first_symbol(rest) } else { previous }, separator, rest)
}

// Returns the separator that begins with this character, and takes any more of it from `rest`.
fn take_separator(first: Char, edit rest: Str) -> Separator? {
  claim rest.size <= (old rest).size

  match first {
    ',' | '，' => {
      var beyond = rest
      if not (beyond.next_char() is some(c) and is_narrow_space(c)) { return :comma }
      rest = beyond
      :false_comma
    }
    '、' | '､' => :list_comma
    '\'' | '’' | '_' => :false_comma
    '.' | '．' => :full_stop
    '点' => :ten
    '・' | '･' => :middle_dot
    // Unicode has two slashes of its own for fractions.
    '/' | '\u{ff0f}' | '\u{2044}' | '\u{2215}' | ':' | '：' => :slash
    else => if is_narrow_space(first) { :false_comma } else { none }
  }
}

// Returns none if the separator only comes between two numbers.
fn role_of(previous: Symbol?, separator: Separator, rest: Str) -> Role? {
  match (try previous, separator, try first_symbol(rest)) {
    (:arabic(_), :comma, :arabic(_)) => :thousands
    (:kanji(_), :comma | :list_comma, :kanji(_)) if begins_with_three_kanji_digits(rest) =>
      :thousands
    // 100、200円 and 100 200円 may be one price or two.
    (:arabic(_), :list_comma | :false_comma, _) if begins_with_three_arabic_digits(rest) =>
      :doubtful
    (:arabic(_), :full_stop, :arabic(_)) | (:kanji(_), :full_stop, :kanji(_)) => :point
    // A decimal point, or a count of items before their price.
    (:kanji(_) | :scale(_), :ten, :kanji(_)) if has_unit_after_digits(rest) => :doubtful
    (:kanji(_) | :scale(_), :ten | :full_stop, :kanji(_)) if not has_place_after_digits(rest) =>
      :point
    (:scale(_), :full_stop, :arabic(_) | :kanji(_)) => :stray
    (_, :middle_dot, :arabic(_) | :kanji(_)) => :stray
    (last, :slash, next) if not are_two_scripts(last, next) => :stray
    else => none
  }
}

// Tells 12、000円 and 12 000円 from 2、3人 and 2 30円.
fn begins_with_three_arabic_digits(text: Str) -> Bool {
  claim result == meaning.begins_with_three_arabic(utf8_chars(text))

  var rest = text, count = 0
  while count <= 3 and rest.next_char() is some(c) and symbol_of(c) is some(:arabic(_)) {
    invariant 0 <= count <= utf8_chars(text).size and utf8_chars(rest) == utf8_chars(text)[count..]
    invariant every at in 0..count { meaning.has_arabic_at(utf8_chars(text), at) }

    count += 1
  }

  count == 3
}

// Tells the 、 of 一、五〇〇円 from that of 二、三人.
fn begins_with_three_kanji_digits(text: Str) -> Bool { kanji_digits(text).char_count() == 3 }

// Tells 三点五百円, where 点 counts items, from the decimal 三点五キロ.
fn has_place_after_digits(text: Str) -> Bool {
  symbol_after_digits(text) is some(:scale("十" | "2十" | "3十" | "4十" | "百" | "千"))
}

// Tells 三点五万円, which may be three items or 3.5万, from the decimal 三点五キロ.
fn has_unit_after_digits(text: Str) -> Bool {
  symbol_after_digits(text) is some(:scale("万" | "億" | "兆" | "京" | "垓"))
}

fn symbol_after_digits(text: Str) -> Symbol? { first_symbol(text.trim_prefix(kanji_digits(text))) }

// Returns the run of kanji digits that the text begins with.
fn kanji_digits(text: Str) -> Str {
  var rest = text, size = 0
  while rest.next_char() is some(c) and symbol_of(c) is some(:kanji(_)) {
    size = text.size - rest.size
  }

  text[..size]
}
