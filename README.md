# josushi

A Stet package that turns Japanese numbers and their counter words (助数詞, *josūshi*) into spoken kana, for speech, reading aids and search. You describe the counters. It finds each amount in a text, applies the sound changes and exceptions, and reports each number that it leaves.

Add it with `stet add PATH_TO_THIS_FOLDER local/josushi`.

```stet
import local/josushi { Counter, Reader }

fn main() {
  reader = Reader([
    Counter("本", "ほん", :h_to_b),
    Counter("人", "にん", :plain, [
      :whole(1, ["ひとり"]),
      :whole(2, ["ふたり"]),
      :ending(4, ["よにん"]),
    ]),
  ])

  reading = reader.read("二人と12人で、10本と3頭。")
  Console.print(reading.text())
  for amount in reading.amounts() {
    for other in amount.alternatives { Console.print("{amount.written} is also {other}") }
  }

  for unread in reading.unread() { Console.print("{unread}") }
}
```

```text
ふたりとじゅうににんで、じゅっぽんと3頭。
10本 is also じっぽん
3 at byte 28 has the unknown counter 頭
```

demo/main.stet has more counters to start from. Build it with `stet build demo/main.stet -o tmp/demo`, and try `tmp/demo 三百本`.

## Counters
`Counter(written, reading, sound, exceptions)` takes a reading in hiragana or katakana, and one of these sound classes. The table has each usual reading, and the others come back as alternatives.

| Class | Like | 1 | 3 | 6 | 8 | 10 |
|-|-|-|-|-|-|-|
| `:plain` | 枚 台 円 | いちまい | さんまい | ろくまい | はちまい | じゅうまい |
| `:k` | 個 回 | いっこ | さんこ | ろっこ | はっこ | じゅっこ |
| `:k_to_g` | 軒 階 | いっけん | さんげん | ろっけん | はっけん | じゅっけん |
| `:s` | 冊 歳 | いっさつ | さんさつ | ろくさつ | はっさつ | じゅっさつ |
| `:s_to_z` | 足 | いっそく | さんぞく | ろくそく | はっそく | じゅっそく |
| `:t` | 頭 通 | いっとう | さんとう | ろくとう | はっとう | じゅっとう |
| `:h_to_b` | 本 匹 杯 | いっぽん | さんぼん | ろっぽん | はっぽん | じゅっぽん |
| `:h_to_p` | 分 泊 | いっぷん | さんぷん | ろっぷん | はっぷん | じゅっぷん |
| `:w_to_b` | 羽 | いちわ | さんば | ろくわ | はちわ | じゅっぱ |
| `:loan_k` | キロ | いちキロ | さんキロ | ろっキロ | はちキロ | じゅっキロ |
| `:loan_p` | ページ | いっページ | さんページ | ろくページ | はちページ | じゅっページ |

An exception lists every accepted reading of a number with its counter, the usual one first. Neither kind applies to a decimal.
- `:whole(2, ["ふたり"])` is for exactly that number, and wins over an ending.
- `:ending(4, ["よにん"])` is for each number whose last word is that one, from 1 to 10. So 14人 is じゅうよにん.

`Counter.irregular("つ", exceptions)` makes a counter that reads only what its exceptions cover. To read a number with no text, call `counter.readings(300)`, or `counter.decimal_readings(1, [5])` for 1.5. A counter that makes no sense, or is given twice, fails with `InvalidCounter`.

## Reading a text
Numbers below 10^20 can be written as 12500, 12,500, １２５００, 1万2500, 1.25万, 一万二千五百, 一二五〇〇 or 壱萬弐千五百, and decimals as 1.5 or 一点五.

`reader.read(text)` returns a Reading, whose `pieces` are the whole text in order. `text()` joins them with each amount in its usual kana.

| Piece | What it holds |
|-|-|
| `:plain(text)` | The text between numbers. |
| `:amount(amount)` | Its `start` in bytes, `written`, `number`, `counter`, `kana` and `alternatives`. |
| `:unread(unread)` | A number that was left unchanged: its `start`, `written` and `reason`. That's `:unknown_counter(guess)`, `:no_counter`, `:no_reading(counter)`, `:unclear_number` (such as 1/2, 二三 or 数千万) or `:number_too_large`. |

The package has no dictionary, and takes the longest counter that it knows. So if 本 is a counter, it finds 一本 in 統一本部. Name such words, as in `Reader(counters, ordinary_words: ["統一", "本部"])`, and they're left alone. If such a word ends in a digit, a number that begins directly after it with a zero of the same script is left and reported, as in 第一〇回 with the word 第一, or A400円 with A4.

A rough number, with 数, 幾 or 何 directly before 十, 百, 千 or a larger unit, is left and reported. 数 also ends words, and the text can't show whether 人数十人 is 人数 and 十人. So that's reported too, unless you name 人数 as an ordinary word.

、 is sometimes typed for a comma, as in 12、000円, but 100、200円 may be two prices. So where 、 has an Arabic digit before it and exactly three after it, both sides are left and reported as one unclear number, even if they were meant as two. One space or apostrophe there does the same, as in 1 000円 and 1'000円, so a table's 3 500円 is left too. A tab, a line break, a full-width space or two spaces keep two numbers apart.

点 also counts items, so 三点五万円 may be three items for 50,000 yen. Where the kanji digits after 点 lead directly to 万 or a larger unit, the whole is left and reported, whether or not 点 is one of your counters, and even if a decimal was meant, as in 一点五億円. 3.5万円 and 三．五万円 are read.

A circle is often typed for 〇 or as a blank. So ○千円 is left and reported, even if the ○ was meant as a bullet.

NOTES.md has the finer rules.

## Limits
In these kinds of spelling, the amount that's read may not be the one that was meant, and nothing marks it as unclear. The text can't settle them, and leaving them would cost amounts that are rightly read.
- Another sign for "some", or another blank: ウン十万円 comes out as ウンじゅうまんえん, and ××千円 as ××せんえん.
- A mark with no digit before it: 1万,500円 comes out as 1万,ごひゃくえん, and .5円 as .ごえん.
- Digits of two scripts: 二〇27年 comes out as 二〇にじゅうななねん.
- A power: 10^3個 comes out as 10^さんこ.
- 点 that isn't taken for a point: 1点5本 comes out as 1点ごほん, and 二点五千万円 as 二点ごせんまんえん. If 点 is a counter, 1点 and 二点 are read too.
- 点 that's taken for a point, but may count items: 一点五本 comes out as いってんごほん, and is listed as 1.5.
- A number whose start also ends an ordinary word or a counter: with the word 第一, 第一二回 comes out as 第一にかい, and 第一○五回, typed with a circle, as 第一○ごかい. With the counter m2, 1m2,000円 comes out as いちへいべい,ぜろえん.
- A word that ends in a numeral, and that you haven't named: without the word 人参, 人参三本 comes out as 人さんじゅうさんぼん.

## What's proved
- Reading any text ends, and never panics.
- The pieces, as written, make up exactly the text, and each `start` is right. `text()` changes only the amounts, and `amounts()` and `unread()` leave none out.
- Every ASCII or full-width digit and every kanji numeral is in an amount, a report or one of your ordinary words. That leaves out 兆, 京 and the formal digits 肆, 陸, 漆, 捌 and 玖, which also end words, and a circle that's typed for 〇. Just when an ordinary word wins over an amount is only tested.
- An amount is a numeral and then one of the reader's counters. Its `number` is that numeral's value, in any script and with any decimals, as src/meaning.stet defines it apart from the code. Its readings depend only on that number and the counter. The definition skips commas, and it doesn't say which spellings have to be read, so whether one is read or is reported as unclear or too large is only tested.
- A number, read or reported, never ends just before more of itself: another numeral character, a slash or a colon and then a numeral, a `.` or `・` and then a digit, or a comma between two Arabic digits. Nor does it end at 、, or at one of the spaces and apostrophes that NOTES.md lists, with an Arabic digit before it and exactly three after it, and no amount's number has a space or an apostrophe in it. It may end between an Arabic digit and a kanji digit, with or without a mark, but not directly before a zero. Every other join, as at 点, at 、 in kanji or at the 数 of 数十, is only tested.
- An amount never begins with a zero directly after an ordinary word's last digit, if the two are in one script and that digit isn't a circle. Nothing else is proved about where a number begins, so one may still be the tail of a longer one.
- The longest counter that fits is taken, and a number is reported for a missing or unknown counter exactly when none fits. A counter doesn't fit if it's only the start of an ordinary word, or of a word in katakana or Latin letters, or if it ends inside a run of Arabic digits, as m2 would in 1m20cm. Finding where a word in katakana or Latin letters ends is only tested.
- A reader knows just the counters and ordinary words that it was given, and is refused only if a counter is repeated or begins with a numeral. A counter keeps its reading, its class and every exception, and gains no others. Which counters are refused is only tested.
- Every reading and every alternative is all kana, and isn't empty. A counter with a sound class has a reading for every number. That it's the right kana is only tested, and so is that an irregular counter's numbers are read in a text and not reported.
- An exception for a whole number gives just the readings of that number, by itself or as an amount. Every other number reads as if the counter had no such exceptions, and a decimal as if it had none of either kind.
- A number's groups add up to the number, and a group's digits to the group.

## What's only tested
- That each usual spelling of a whole number or a decimal is read, including those such as 1.25万, against a separate writer of numerals.
- That no part of a number is read if it's rough (with 数, 幾 or 何), is a fraction or a time, or has the blank 〇〇, a zero in the other script or 垓, against the same writer.
- That a number is read whole or left whole however its commas are typed, with circles for 〇, and in older numerals, and is unclear with a space or an apostrophe for a comma.
- That 点 before digits that lead to a large unit is unclear, so that a count of items and such a price are never read as one number.
- That running text, drawn from amounts, unknown counters, unclear numbers, ordinary words and prose, is read as just those parts.
- That each regular reading of a whole number or a decimal is heard as that number, against a separate reader of kana, and that a counter meets any number as it meets that number's last word.
- That an exception for an ending is used in just the numbers that end so.
- The sound changes themselves, the other unclear spellings, the limits above and the guess at an unknown counter, by examples. No dictionary was at hand to check them against.
- That a long or hostile text is read in good time.
