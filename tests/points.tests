// 点 and the full stop, which may be decimal points, and the slash and the colon, which never are.

import josushi { Counter, Digit, Number, Reader, Whole }
import /src/scribe { decimal_spellings, digits_of, spellings }
import ./helpers { counters, expect_all_left, reader, reasons, report, reports, too_large }

test "the digits after a full stop are part of the number before it" {
  numeral = each("1万.5", "2千．5", "二十．五百万")
  expect reports("{numeral}円") == [report(numeral, 0, :unclear_number)]
}

fn shop_reader(ordinary_words: [Str] = []) -> Reader {
  Reader(counters() + [Counter("点", "てん", :t)], ordinary_words)
}

test "点 before digits that lead to a large unit may count items, so the whole is unclear" {
  known = each(shop_reader(), reader())
  expect known.read("指輪など三点五万円相当").pieces
    == [:plain("指輪など"), :unread(report("三点五万", 12, :unclear_number)), :plain("円相当")]

  numeral =
    each("一点二五億", "十点五萬", "〇点五兆", "一億二点五万", "一二三四五点六京", "一点五垓")
  expect known.read("{numeral}円").pieces
    == [:unread(report(numeral, 0, :unclear_number)), :plain("円")]
}

test "a number with 点 before a large unit is still reported for a missing or unknown counter" {
  expect reports("三点五万。") == [report("三点五万", 0, :no_counter)]
  expect reasons("三点五万頭") == [:unknown_counter("頭")]
}

test "any other 点, and a full stop before a large unit, is read" {
  result = shop_reader().read("3.5万円と三．五万円と一点五本と三点五百円")
  expect result.text()
    == "さんまんごせんえんとさんまんごせんえんといってんごほんとさんてんごひゃくえん"
  expect result.amounts().size == 5
  expect result.unread().is_empty()
  expect shop_reader().read("3点5万円と一万二点五本").text()
    == "さんてんごまんえんといちまんにてんごほん"
}

fn has_unit(text: Str) -> Bool { text.char_list().any(c => c is '万' | '億' | '兆' | '京') }

test "a count of items and a large price are both read or both left" (items: Whole, price: Whole) {
  known = shop_reader()
  for count in spellings(items) {
    for cost in spellings(max(price, 10_000)).filter(spelling => has_unit(spelling)) {
      reading = known.read("{count}点{cost}円")
      if reading.amounts().is_empty() {
        expect reading.unread() == [report("{count}点{cost}", 0, :unclear_number)]
      } else {
        expect reading.amounts().map(amount => amount.number)
          == [Number { whole: items }, Number { whole: max(price, 10_000) }]
      }
    }
  }
}

test "any decimal with 点 is left whole before a large unit" (whole: Whole, decimals: List<Digit>) {
  digits = digits_of(decimals).pad_end(1, '5')
  unit = each("万", "萬", "億", "兆", "京", "垓")
  for spelling in decimal_spellings(whole, digits).filter(spelling => spelling.contains("点")) {
    expect reports("約{spelling}{unit}円です") == [report(spelling + unit, 3, :unclear_number)]
  }
}

test "a fraction or a time is one number, even with a place or a unit next to its mark" {
  numeral =
    each("一\u{ff0f}十", "十：三十", "二十\u{ff0f}三", "1/百", "1万/3", "1\u{2044}2", "1\u{2215}2")
  expect reports("{numeral}分") == [report(numeral, 0, :unclear_number)]
}

test "a number with a slash is too large if it has 垓, or is so before the slash" {
  expect reasons(each("1垓/2円", "2/1垓円", "{too_large}0/2円")) == [:number_too_large]
  expect reasons("2/{too_large}0円") == [:unclear_number]
}

fn has_arabic_digits(text: Str) -> Bool { text.char_list().any(c => c is '0'..='9' | '０'..='９') }

test "no part of any fraction or time is read" (first: Whole, second: Whole) {
  mark = each("/", "\u{ff0f}", "\u{2044}", "\u{2215}", ":", "：")
  for before in spellings(first) {
    for after in spellings(second) {
      // Digits of two scripts are separate numbers.
      if has_arabic_digits(before) != has_arabic_digits(after) { continue }
      expect_all_left(before + mark + after)
    }
  }
}
