import ./listener { hear, hear_decimals }

fn people() -> Counter {
  Counter("人", "にん", :plain, [
    :whole(1, ["ひとり"]),
    :whole(2, ["ふたり"]),
    :ending(4, ["よにん"]),
    :ending(7, ["ななにん", "しちにん"]),
  ])
}

test "a counter meets the last word of the number" {
  rods = Counter("本", "ほん", :h_to_b)
  expect rods.readings(0) == ["ぜろほん", "れいほん"]
  expect rods.readings(21) == ["にじゅういっぽん"]
  expect rods.readings(30) == ["さんじゅっぽん", "さんじっぽん"]
  expect rods.readings(300) == ["さんびゃっぽん"]
  expect rods.readings(600) == ["ろっぴゃっぽん"]
  expect rods.readings(3000) == ["さんぜんぼん"]
  expect rods.readings(10_000) == ["いちまんぼん"]
  expect rods.readings(1_0000_0000) == ["いちおくほん"]
  expect rods.readings(1008)
    == ["せんはっぽん", "せんはちほん", "いっせんはっぽん", "いっせんはちほん"]
}

test "an exception for a whole number stays with that number" {
  expect people().readings(2) == ["ふたり"]
  expect people().readings(12) == ["じゅうににん"]
  expect people().readings(101) == ["ひゃくいちにん"]
  expect people().readings(2_0002) == ["にまんににん"]
}

test "no larger number has the word for one or two people" (whole: Whole) {
  for reading in people().readings(whole) {
    expect reading.contains("ひとり") == (whole == 1) and reading.contains("ふたり") == (whole == 2)
  }
}

test "an exception for an ending carries into larger numbers, but only at their end" {
  expect people().readings(4) == ["よにん"]
  expect people().readings(44) == ["よんじゅうよにん"]
  expect people().readings(17) == ["じゅうななにん", "じゅうしちにん"]
  expect people().readings(40) == ["よんじゅうにん"]
  expect people().readings(4_0000) == ["よんまんにん"]
}

test "an exception for an ending is used in just the numbers that end so" (
  whole: Whole,
  ending: Ending,
) {
  counter = Counter("某", "まら", :plain, [:ending(ending, ["ぬ"])])
  for number in [whole, whole - whole % 10, whole - whole % 100, whole % 100] {
    ends_so = if ending == 10 {
      number % 10 == 0 and number % 100 > 0
    } else {
      number % 10 == ending
    }

    expect counter.readings(number).all(reading => reading.ends_with("ぬ") == ends_so)
  }
}

test "an exception for a whole number wins over one for an ending" {
  counter = Counter("把", "わ", :plain, [:ending(10, ["じっぱ"]), :whole(10, ["とわ"])])
  expect counter.readings(10) == ["とわ"]
  expect counter.readings(130) == ["ひゃくさんじっぱ"]
  expect counter.readings(100) == ["ひゃくわ"]
}

test "an exception after a word wins over both other kinds, but only there" {
  days = Counter("日", "にち", :plain, [
    :whole(1, ["いちにち", "いちじつ"]),
    :ending(4, ["よっか"]),
    :after("月", 1, ["ついたち"]),
    :after("月", 14, ["じゅうよんにち", "じゅうしにち"]),
    :after("朔", 1, ["いっぴ"]),
  ])

  expect days.readings_after("月", Number { whole: 1 }) == ["ついたち"]
  expect days.readings_after("朔", Number { whole: 1 }) == ["いっぴ"]
  expect days.readings_after("月", Number { whole: 14 }) == ["じゅうよんにち", "じゅうしにち"]
  expect days.readings_after("月", Number { whole: 21 }) == ["にじゅういちにち"]
  expect days.readings_after("月", Number { whole: 1, decimals: [0] }) == ["いってんぜろにち"]
  expect days.readings_after(each("", "ヶ月", "月の"), Number { whole: 1 }) == days.readings(1)
  expect days.readings(1) == ["いちにち", "いちじつ"]
}

test "an irregular counter reads only what it lists" {
  things = Counter.irregular("つ", [:whole(1, ["ひとつ"]), :whole(2, ["ふたつ"])])
  expect things.readings(2) == ["ふたつ"]
  expect things.readings(12).is_empty()
}

// A reading that suits the class, and that no listener could take for part of the number.
fn two_kana(class: Sound) -> Text {
  initial = if row_of(class) is some(row) { row.unmarked.first_chars(1) } else { "ま" }
  "{initial}ら"
}

fn counter_of(class: Sound) -> Counter { Counter("某", two_kana(class), class) }

test "with any class, each reading is kana and is heard as its number" (
  whole: Whole,
  class: Sound,
) {
  readings = counter_of(class).readings(whole)
  expect not readings.is_empty() and Set.of(readings).size == readings.size
  for reading in readings {
    (heard, rest) = hear(reading)
    expect kana.is_kana(reading) and heard == whole and rest.char_count() == 2
  }
}

test "with any class, each reading of a decimal is kana and is heard as that decimal" (
  whole: Whole,
  decimals: List<Digit>,
  class: Sound,
) {
  readings = counter_of(class).decimal_readings(whole, decimals)
  expect not readings.is_empty() and Set.of(readings).size == readings.size
  for reading in readings {
    (heard_whole, after_whole) = hear(reading)
    (heard_decimals, rest) = hear_decimals(after_whole)
    expect heard_whole == whole and heard_decimals == decimals.map(digit => Int(digit))
    expect kana.is_kana(reading) and rest.char_count() == 2
  }
}

// The ways that the number's last kana and the counter's two sound together, the usual one first.
fn tails(readings: [Text]) -> List<Text> {
  var all = List<Text>()
  for reading in readings { all.push_unique(reading.last_bytes("んばら".size)) }
  all
}

fn tails_after(last: Word, class: Sound) -> List<Text> {
  tails(sound.join(last, two_kana(class), class).map(pair => pair.first + pair.second))
}

// The word that a number ends with. 300 ends with びゃく, but that meets a counter as ひゃく does.
fn last_word(whole: Whole) -> Word {
  if whole == 0 { return :zero }

  digits = "{whole}"
  zeros = digits.size - digits.trim_end_chars("0").size
  ones: [Word; 10] = [:zero, :ichi, :ni, :san, :yon, :go, :roku, :nana, :hachi, :kyu]
  match zeros {
    0 => ones[Int(whole % 10)]
    1 => :ju
    2 => :hyaku
    3 => :sen
    4..=7 => :man
    8..=11 => :oku
    12..=15 => :cho
    else => :kei
  }
}

// sound.tests has a chart of how each class meets each of those words.
test "a counter meets any number as it meets that number's last word alone" (
  whole: Whole,
  class: Sound,
) {
  // Few drawn numbers are round, so this moves one up a place at a time.
  var round: i128 = max(whole, 1)
  while Whole.of(round) is some(number) {
    expect tails(counter_of(class).readings(number)) == tails_after(last_word(number), class)
    round *= 10
  }
}

test "a counter meets a decimal as it meets its last digit alone" (
  whole: Whole,
  decimals: List<Digit>,
  last: Digit,
  class: Sound,
) {
  expect tails(counter_of(class).decimal_readings(whole, decimals + [last]))
    == tails_after(last_word(last), class)
}

fn fault_of(written: Str, reading: Str, class: Sound, exceptions: [Exception] = []) -> Fault? {
  _ = Counter(written, reading, class, exceptions) catch e {
    expect e.counter == written and "{e}".contains(written)
    return e.fault
  }

  none
}

test "a counter that can't be read properly is refused" {
  expect fault_of("", "ほん", :h_to_b) == :empty_word
  expect fault_of("本", "hon", :plain) == :not_kana("hon")
  expect fault_of("本", "", :plain) == :not_kana("")
  expect fault_of("枚", "まい", :h_to_b) == :wrong_sound_class
  expect fault_of("人", "にん", :plain, [:whole(2, ["ふたり", "二人"])]) == :not_kana("二人")
  expect fault_of("人", "にん", :plain, [:ending(4, ["よ人"])]) == :not_kana("よ人")
  expect fault_of("人", "にん", :plain, [:whole(2, [])]) == :no_readings
  twice: Exception = each(:whole(2, ["ふたり"]), :ending(4, ["よにん"]))
  expect fault_of("人", "にん", :plain, [twice, twice]) == :repeated_exception
}

test "an exception after a word is refused as the others are, or for an empty word" {
  first: Exception = :after("月", 1, ["ついたち"])
  expect fault_of("日", "にち", :plain, [:after("", 1, ["ついたち"])]) == :after_empty_word
  expect fault_of("日", "にち", :plain, [:after("月", 1, [])]) == :no_readings
  expect fault_of("日", "にち", :plain, [:after("月", 1, ["一日"])]) == :not_kana("一日")
  expect fault_of("日", "にち", :plain, [first, :after("月", 1, ["いっぴ"])]) == :repeated_exception

  other: Exception =
    each(:after("今月", 1, ["ついたち"]), :after("月", 2, ["ふつか"]), :whole(1, ["いちにち"]))
  expect fault_of("日", "にち", :plain, [first, other]) is none
}

test "a decimal meets its point and its counter" {
  rods = Counter("本", "ほん", :h_to_b)
  expect rods.decimal_readings(0, [0, 3]) == ["れいてんぜろさんぼん", "ぜろてんぜろさんぼん"]
  expect rods.decimal_readings(8, [1]) == ["はってんいっぽん"]
  expect rods.decimal_readings(20, [5]) == ["にじゅってんごほん", "にじってんごほん"]
}

test "no exception applies to a decimal" {
  expect people().decimal_readings(2, [0]) == ["にてんぜろにん"]
  expect people().decimal_readings(1, [4]) == ["いってんよんにん"]
}

test "a minus sign is said before each reading, and keeps a number from the word before it" {
  days = Counter("日", "にち", :plain, [
    :whole(1, ["いちにち", "いちじつ"]),
    :after("月", 1, ["ついたち"]),
  ])

  expect days.readings_after(each("", "月"), Number { whole: 1, is_negative: true })
    == ["マイナスいちにち", "マイナスいちじつ"]
  expect Counter.irregular("つ", [])
    .readings_after("", Number { whole: 1, is_negative: true })
    .is_empty()
}
