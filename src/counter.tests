import ./listener { hear }

fn people() -> Counter {
  Counter("人", "にん", :plain, [
    :whole(1, ["ひとり"]),
    :whole(2, ["ふたり"]),
    :ending(4, ["よにん"]),
    :ending(7, ["ななにん", "しちにん"]),
  ])
}

test "a counter meets the last word of the number" {
  rods = Counter("本", "ほん", :h_to_b)
  expect rods.readings(0) == ["ぜろほん", "れいほん"]
  expect rods.readings(21) == ["にじゅういっぽん"]
  expect rods.readings(30) == ["さんじゅっぽん", "さんじっぽん"]
  expect rods.readings(300) == ["さんびゃっぽん"]
  expect rods.readings(600) == ["ろっぴゃっぽん"]
  expect rods.readings(3000) == ["さんぜんぼん"]
  expect rods.readings(10_000) == ["いちまんぼん"]
  expect rods.readings(1_0000_0000) == ["いちおくほん"]
  expect rods.readings(1008)
    == ["せんはっぽん", "せんはちほん", "いっせんはっぽん", "いっせんはちほん"]
}

test "an exception for a whole number stays with that number" {
  expect people().readings(2) == ["ふたり"]
  expect people().readings(12) == ["じゅうににん"]
  expect people().readings(101) == ["ひゃくいちにん"]
  expect people().readings(2_0002) == ["にまんににん"]
}

test "no larger number has the word for one or two people" (whole: Whole) {
  for reading in people().readings(whole) {
    expect reading.contains("ひとり") == (whole == 1) and reading.contains("ふたり") == (whole == 2)
  }
}

test "an exception for an ending carries into larger numbers, but only at their end" {
  expect people().readings(4) == ["よにん"]
  expect people().readings(44) == ["よんじゅうよにん"]
  expect people().readings(17) == ["じゅうななにん", "じゅうしちにん"]
  expect people().readings(40) == ["よんじゅうにん"]
  expect people().readings(4_0000) == ["よんまんにん"]
}

test "an exception for a whole number wins over one for an ending" {
  counter = Counter("把", "わ", :plain, [:ending(10, ["じっぱ"]), :whole(10, ["とわ"])])
  expect counter.readings(10) == ["とわ"]
  expect counter.readings(130) == ["ひゃくさんじっぱ"]
  expect counter.readings(100) == ["ひゃくわ"]
}

test "an irregular counter reads only what it lists" {
  things = Counter.irregular("つ", [:whole(1, ["ひとつ"]), :whole(2, ["ふたつ"])])
  expect things.readings(2) == ["ふたつ"]
  expect things.readings(12).is_empty()
}

test "with any class, each reading is kana and is heard as its number" (
  whole: Whole,
  class: Sound,
) {
  initial = if row_of(class) is some(row) { row.unmarked.first_chars(1) } else { "ま" }
  readings = Counter("某", "{initial}ら", class).readings(whole)
  expect not readings.is_empty() and Set.of(readings).size == readings.size
  for reading in readings {
    (heard, rest) = hear(reading)
    expect kana.is_kana(reading) and heard == whole and rest.char_count() == 2
  }
}

fn fault_of(written: Str, reading: Str, class: Sound, exceptions: [Exception] = []) -> Fault? {
  _ = Counter(written, reading, class, exceptions) catch e {
    expect e.counter == written and "{e}".contains(written)
    return e.fault
  }

  none
}

test "a counter that can't be read properly is refused" {
  expect fault_of("", "ほん", :h_to_b) == :empty_word
  expect fault_of("本", "hon", :plain) == :not_kana("hon")
  expect fault_of("本", "", :plain) == :not_kana("")
  expect fault_of("枚", "まい", :h_to_b) == :wrong_sound_class
  expect fault_of("人", "にん", :plain, [:whole(2, ["ふたり", "二人"])]) == :not_kana("二人")
  expect fault_of("人", "にん", :plain, [:ending(4, ["よ人"])]) == :not_kana("よ人")
  expect fault_of("人", "にん", :plain, [:whole(2, [])]) == :no_readings
  twice: Exception = each(:whole(2, ["ふたり"]), :ending(4, ["よにん"]))
  expect fault_of("人", "にん", :plain, [twice, twice]) == :repeated_exception
}

test "a decimal meets its point and its counter" {
  rods = Counter("本", "ほん", :h_to_b)
  expect rods.decimal_readings(0, [0, 3]) == ["れいてんぜろさんぼん", "ぜろてんぜろさんぼん"]
  expect rods.decimal_readings(8, [1]) == ["はってんいっぽん"]
  expect rods.decimal_readings(20, [5]) == ["にじゅってんごほん", "にじってんごほん"]
}

test "no exception applies to a decimal" {
  expect people().decimal_readings(2, [0]) == ["にてんぜろにん"]
  expect people().decimal_readings(1, [4]) == ["いってんよんにん"]
}
