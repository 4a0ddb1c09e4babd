import ./listener { hear }

fn said(whole: Whole) -> Text { say_whole(whole).map(way => way.kana()).join("/") }

expect said(0) == "ぜろ/れい"
expect said(11) == "じゅういち"
expect said(110) == "ひゃくじゅう"
expect said(4979) == "よんせんきゅうひゃくななじゅうきゅう"

test "hundreds and thousands change with their digit" {
  expect [1, 2, 3, 4, 5, 6, 7, 8, 9].map(n => said(n * 100)).join(" ")
    == "ひゃく にひゃく さんびゃく よんひゃく ごひゃく ろっぴゃく ななひゃく はっぴゃく きゅうひゃく"

  expect [1, 2, 3, 4, 5, 6, 7, 8, 9].map(n => said(n * 1000)).join(" ")
    == "せん/いっせん にせん さんぜん よんせん ごせん ろくせん ななせん はっせん きゅうせん"
}

test "a unit keeps its one, and an empty group is silent" {
  expect said(1_0000) == "いちまん"
  expect said(1_0000_0001) == "いちおくいち"
  expect said(1000_0000) == "いっせんまん/せんまん"
  expect said(1500_0000) == "せんごひゃくまん/いっせんごひゃくまん"
}

test "兆 and 京 clip the group before them" {
  expect said(1_0000_0000_0000) == "いっちょう"
  expect said(6_0000_0000_0000) == "ろくちょう"
  expect said(8_0000_0000_0000) == "はっちょう"
  expect said(20_0000_0000_0000) == "にじゅっちょう/にじっちょう"
  expect said(6_0000_0000_0000_0000) == "ろっけい"
  expect said(300_0000_0000_0000_0000) == "さんびゃっけい"
}

test "no sound changes from one place or group to the next" {
  expect said(3100) == "さんぜんひゃく"
  expect said(3_0100) == "さんまんひゃく"
  expect said(3_2000) == "さんまんにせん"
}

fn expect_heard(whole: Whole) {
  ways = say_whole(whole).map(way => way.kana())
  expect not ways.is_empty() and Set.of(ways).size == ways.size
  for way in ways { expect hear(way) == (whole, "") }
}

test "every group is heard as itself, at every unit" {
  for unit in Unit.all {
    for group in 0..10_000 { expect_heard(i128(group) * unit.value) }
  }
}

test "any number is heard as itself" (whole: Whole) { expect_heard(whole) }
