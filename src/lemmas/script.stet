part of script

// The character at this byte reaches the end of the text.
proof fn last_char(text: Str, at: Int) {
  require 0 <= at < text.size, utf8_whole(text, at), at + utf8_width(text[at]) == text.size

  claim utf8_chars(text).last() == utf8_point(text, at)

  utf8_chars_cut(text, at)
}
