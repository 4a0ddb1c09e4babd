# josushi

josushi is a Stet package that turns Japanese numbers and their counter words (助数詞, *josūshi*) into spoken kana, for speech, reading aids and search. A number and its counter often change each other's sound, so that 1本 is いっぽん, 3本 is さんぼん and 2人 is ふたり.

You describe the counters, and pass in a text. The package finds each amount, range and fraction, and gives you its usual reading and any accepted alternatives. It leaves a number unchanged and reports it if the counter is unknown or the number is unclear.

## Reading a text
Make a project and add the package to it.

```sh
stet new my_reader tool empty
cd my_reader
stet add PATH_TO_THIS_FOLDER local/josushi
```

Put this in src/main.stet, and run it with `stet run src/main.stet`.

```stet
import local/josushi { Counter, Reader }

fn main() {
  reader = Reader([
    Counter("本", "ほん", :h_to_b),
    Counter("人", "にん", :plain, [
      :whole(1, ["ひとり"]),
      :whole(2, ["ふたり"]),
      :ending(4, ["よにん"]),
    ]),
  ])

  reading = reader.read("二人と12人で、10本と3頭。")
  Console.print(reading.text())
  for amount in reading.amounts() {
    for other in amount.alternatives { Console.print("{amount.written} is also {other}") }
  }

  for unread in reading.unread() { Console.print("{unread}") }
}
```

```text
ふたりとじゅうににんで、じゅっぽんと3頭。
10本 is also じっぽん
3 at byte 28 has the unknown counter 頭
```

Each counter has its spelling, its reading, a [sound class](#counters) and any exceptions. `reading.text()` is the text with all that was read in its usual kana. `amounts()` lists the single amounts, `ranges()` and `fractions()` list the likes of 3〜5本 and 3分の1, and `unread()` lists the reports.

The package has no dictionary, so it finds 一本 in 統一本部. Name such [ordinary words](#ordinary-words), as in `Reader(counters, ordinary_words: ["統一", "本部"])`, and they're left alone. A few other spellings are misread with no report, and they're under [Limits](#limits).

demo/main.stet has more counters to start from. To try it, run `stet run demo/main.stet -- 三百本` in this folder.

## What's proved and what's only tested
The compiler proves these for every text.
- Reading ends, and never panics.
- Nothing in your text is lost or moved. `text()` changes only the amounts, ranges and fractions, and the four lists leave none out.
- Every digit and kanji numeral is read, reported or in one of your ordinary words. That leaves out the characters that only sometimes begin a number: 兆, 京, 肆, 陸, 漆, 捌, 玖, 数, 幾, 何 and a circle that's typed for 〇.
- An amount is a numeral and then one of your counters, and its `number` is that numeral's value, in any script and with any sign or decimals.
- An amount's readings depend only on its number, its counter and the word before it, and not on how the number is spelled.
- An exception for a whole number changes the reading of no other number.
- Every reading and every alternative is all kana, and isn't empty.

The proofs say what holds of whatever is read. They don't say that a given spelling is read and not reported, or that its kana is the right kana. These are only tested.
- Each usual spelling of a whole number or a decimal is read. A separate writer of numerals checks that.
- Each regular reading is heard as its number by a separate reader of kana, and a counter meets any number as it meets that number's last word.
- The sound changes are right in the tests' examples. No dictionary was at hand to check them against.
- Running text that's drawn from amounts, unknown counters, unclear numbers, ordinary words and prose is read as just those parts.
- A long or hostile text is read in good time.

[The last section](#the-finer-proofs-and-tests) says the same for the finer rules, which come next. NOTES.md has the rarest of those.

## What a reading holds
A Reading's `pieces` are the whole text in order.

| Piece | What it holds |
|-|-|
| `:plain(text)` | The text between numbers. |
| `:amount(amount)` | Its `start` in bytes, `written`, `number`, `counter`, `kana` and `alternatives`. |
| `:range(range)` | Its `start`, `written`, `counter` and `kana`, and its ends `first` and `second`. |
| `:fraction(fraction)` | Its `start`, `written`, `counter` if it has one and `kana`, and its `denominator` and `numerator`. |
| `:unread(unread)` | A report's `start`, `written` and `reason`. It covers one number, or all of several joined ones. |

A `number` has `whole`, `decimals` and `is_negative`. The first two are those of the number without its sign, so check the third wherever you use a value.

Each number of a range or a fraction is a Term, with its own `written` numeral, its `number` after any borrowing, and its `kana` and `alternatives`. Those include the counter, except in a denominator.

| Reason | Why the number was left |
|-|-|
| `:unknown_counter(guess)` | The word after it isn't one of your counters. |
| `:no_counter` | No word follows it that could be a counter. |
| `:unclear_number` | It isn't clearly one number, as in 1/2, 二三 or 数千万. |
| `:number_too_large` | It's 10^20 or more, or is written with 垓. The units stop at 京. |
| `:no_reading(counter)` | Its counter is irregular, and has no exception for it. |

## Counters
`Counter(written, reading, sound, exceptions)` takes a reading in hiragana or katakana, and one of these sound classes. The table has each usual reading, and the others come back as alternatives.

| Class | Like | 1 | 3 | 6 | 8 | 10 |
|-|-|-|-|-|-|-|
| `:plain` | 枚 台 円 | いちまい | さんまい | ろくまい | はちまい | じゅうまい |
| `:k` | 個 回 | いっこ | さんこ | ろっこ | はっこ | じゅっこ |
| `:k_to_g` | 軒 階 | いっけん | さんげん | ろっけん | はっけん | じゅっけん |
| `:s` | 冊 歳 | いっさつ | さんさつ | ろくさつ | はっさつ | じゅっさつ |
| `:s_to_z` | 足 | いっそく | さんぞく | ろくそく | はっそく | じゅっそく |
| `:t` | 頭 通 | いっとう | さんとう | ろくとう | はっとう | じゅっとう |
| `:h_to_b` | 本 匹 杯 | いっぽん | さんぼん | ろっぽん | はっぽん | じゅっぽん |
| `:h_to_p` | 分 泊 | いっぷん | さんぷん | ろっぷん | はっぷん | じゅっぷん |
| `:w_to_b` | 羽 | いちわ | さんば | ろくわ | はちわ | じゅっぱ |
| `:loan_k` | キロ | いちキロ | さんキロ | ろっキロ | はちキロ | じゅっキロ |
| `:loan_p` | ページ | いっページ | さんページ | ろくページ | はちページ | じゅっページ |

An exception lists every accepted reading of a number with its counter, the usual one first. None applies to a decimal or a fraction.
- `:whole(2, ["ふたり"])` is for exactly that number, and wins over an ending.
- `:ending(4, ["よにん"])` is for each number whose last word is that one, from 1 to 10. So 14人 is じゅうよにん.
- `:after("月", 1, ["ついたち"])` is for exactly that number directly after that word, and wins over both. The word has to be there as the counter of something that was read, as in 4月1日, or as one of the reader's ordinary words. So 今月1日 needs an exception for 今月, and 今月 as an ordinary word.

`Counter.irregular("つ", exceptions)` makes a counter that reads only what its exceptions cover. To read a number with no text, call `counter.readings(300)`, or `counter.decimal_readings(1, [5])` for 1.5. A counter that makes no sense, or is given twice, fails with `InvalidCounter`.

The longest counter that fits is taken. So if you only give 人, 2人前 comes out as ふたり前 with no report, until you name 人前 as a counter or an ordinary word. A counter doesn't fit at the start of a longer word in katakana or a longer unit, so the numbers of 1トンネル and 500mℓ are reported unless those are counters too.

## Ordinary words
An ordinary word stays plain text, and no counter is cut out of it. Its numerals are no part of a range or a fraction, so with the word 一部, 5分の一部 has five minutes. But it gives way to a longer amount, range or fraction that begins at the same place, even one that's then reported, as 十分 does in 十分の一.

## Numbers
A number can be written as 12500, 12,500, １２５００, 1万2500, 1.25万, 一万二千五百, 一二五〇〇 or 壱萬弐千五百, and a decimal as 1.5 or 一点五. A spelling that has two meanings or no exact one is reported as unclear. These are the commonest.
- **A rough number** has 数, 幾 or 何 directly before 十, 百, 千 or a larger unit, or before 分の and a number, as in 数十人 and 数分の1秒. 数 also ends words, so 人数十人 and 人数分の4個 are left too, unless you name 人数.
- **A gap that may be a comma** has an Arabic digit before it and exactly three after it. It's a 、, one space, an apostrophe, an underscore, or a comma and one space, as in 12、000円, 1 000円, 1'000円, 1_000円 and 12, 000円. Both sides are one report, even if they were meant as two, as in 100、200円. A full-width space doesn't count here.
- **One space beside a large scale,** even a full-width one, joins a number to the 百, 千 or larger unit after it, and joins a number that ends in one of those to the next numeral. So 1,234 百万円, 1億 2,000万円 and 壱 萬円 are left, and so are the two numbers of 定価1万 500円引き. Name words such as 千歳 and 京都, or 2027 千歳 is reported as 2027 千. A tab, a line break or two spaces always keep two numbers apart.

## Ranges and fractions
Two numbers with just one 〜, ～ or ~ between them are a range, and share the counter after the second. So 3〜5日 is みっかからいつか, but 9時〜18時 is two amounts. Only the first end can take an exception after a word.
- A first number with no 万 or larger unit borrows the second's largest, if it's then still the smaller. So 400〜600万円 starts at 400万, and 5000〜1万円 at 5000.
- The range is unclear if the first number is only digits, and the second begins with larger digits and then 十, 百 or 千, as in 二〜三十人 and 2〜3千円.
- It's also unclear directly after a run of amounts, with nothing between them, of which one has the same counter. So 4月1〜5日 is read, but the ranges of 4月29〜5月5日, 9時30〜10時 and 2026年12月28〜2027年 are left, and so is a true range such as that of 1回2〜3回.

Two numbers with just 分の between them are a fraction, whatever your counters are, so 3分の1 is さんぶんのいち. It's unclear unless both are whole and the second is the smaller. A counter joins it by its sound class alone. It's also read with no counter, or before an ordinary word, but it's reported before an unknown counter, so name words such as 以上.

Three or more joined numbers are unclear together.

## Minus signs and hyphens
A dash is a -, − (U+2212) or － directly before a number. What it means depends on what comes directly before it, and the first row that fits applies.

| The dash directly follows | It is | As in |
|-|-|-|
| A number | a hyphen | 2-3人, 2027-01-09 |
| A counter that was read, if the next number has the same one, and what was read begins with no sign | a hyphen | 9時-18時 |
| Any other known counter of a number | in doubt | 6時-3度, -5度-3度, 9時30分-10時 |
| A second known counter, with nothing between it and the counter that was read, since the two may be one longer counter | in doubt | 3人分-200円, with the counters 人 and 分 |
| A Latin letter, or an ordinary word's Arabic digit | in doubt | A-3本, GDP-2% |
| Anything else, such as a space or another word | a sign | 前年比-2%, 6時 -3度, 3人前-200円 |

A hyphen is plain text. If the dash is in doubt, its number is left and reported.

One tail may stand between a number's known counter and the dash, which then does what it would directly after that counter. A tail is 半, 目, 生, 児 or 頃, or round brackets of either width that hold only characters from 月火水木金土日曜祝・, and it stays plain text. So 9時半-18時 and 1日(月)-5日(金) have hyphens, but the -3度 of 5日(水)-3度 is left, even as a day's forecast.

A sign is spoken as マイナス, at the front of the usual reading and of each alternative. The number keeps its sound changes and exceptions, so -10本 is マイナスじゅっぽん and -2人 is マイナスふたり. But the sign comes between it and any word before, so `:after` doesn't apply. The sign is part of `written`, in a report too, and `start` is the sign's. -0 is negative. +, ▲, ー and the word マイナス are plain text.

Each number of a range or a fraction has its own sign. So -5〜3度 is マイナスごどからさんど, and -3分の1 is マイナスさんぶんのいち, with the sign on its denominator. Their rules compare the numbers without their signs.

## Limits
In these kinds of spelling, the amount that's read may not be the one that was meant, and nothing marks it as unclear. The text can't settle them, and leaving them would cost amounts that are rightly read.

### Characters that aren't taken for numerals
- Another sign for "some", or another blank: ウン十万円 comes out as ウンじゅうまんえん, and ××千円 as ××せんえん.
- A character that only looks like a numeral: ニ千円, with the katakana ニ, comes out as ニせんえん. So it goes with the katakana ハ, and with Unicode's compatibility forms, such as U+F9D1 for 六.
- Digits of two scripts: 二〇27年 comes out as 二〇にじゅうななねん.

### Gaps, commas and points
- Any other gap in a number: 二十 五円 comes out as 二十 ごえん, 数 千円 as 数 せんえん, and 1万 ○五円, where the circle is taken for a bullet, as 1万 ○ごえん. So it goes with a tab, a line break or two spaces, with a full-width space for a comma, and with an ordinary word on either side of the space.
- A number that's given with its neighbor: 二十四、五歳 comes out as 二十四、ごさい.
- A list in kanji that looks like thousands: 一〇〇、二〇〇円 comes out as じゅうまんにひゃくえん.
- A mark with no digit before it: 1万,500円 comes out as 1万,ごひゃくえん, and .5円 as .ごえん.
- A full stop between digits that isn't a decimal point: 12.000円 comes out as じゅうにてんぜろぜろぜろえん, and R5.4月 is listed as the month 5.4.
- 点 that isn't taken for a point: 1点5本 comes out as 1点ごほん, and 二点五千万円 as 二点ごせんまんえん. If 点 is a counter, 1点 and 二点 are read too.
- 点 that's taken for a point, but may count items: 一点五本 comes out as いってんごほん, and is listed as 1.5.

### Words and units beside a number
- A half or a whole part beside the number: 1時間半 comes out as いちじかん半, and is listed as 1. 1と2分の1個 comes out as 1とにぶんのいっこ.
- A power: 10^3個 comes out as 10^さんこ, and with the counter m, 10m3 as じゅうメートル3.
- A unit that goes on with another sign: 5m/s comes out as ごメートル/s.
- A number whose start also ends an ordinary word or a counter: with the word 第一, 第一二回 comes out as 第一にかい, and 第一○五回, typed with a circle, as 第一○ごかい. With the counter m2, 1m2,000円 comes out as いちへいべい,ぜろえん.
- A word that ends in a numeral, and that you haven't named: without the word 人参, 人参三本 comes out as 人さんじゅうさんぼん.
- A word that begins with a numeral, directly after a number: even with the word 千歳, 2027千歳 comes out as にひゃくにまんななせんさい.

### Ranges and fractions that are misread
- A range that may start at a small number: 1〜10万円 comes out as いちまんえんからじゅうまんえん, even if it starts at one yen.
- A range whose first end leaves out its zeros or its unit: 4〜500円 comes out as よえんからごひゃくえん, 8000〜1億円 as はっせんえんからいちおくえん, and 1000〜800万円 as せんえんからはっぴゃくまんえん.
- A range that takes in the end of a date or a time, with no amount of its counter in the run before it: 9時 30〜10時 comes out as くじ さんじゅうじからじゅうじ, and 12月28〜2027年 as じゅうにがつにじゅうはちねんからにせんにじゅうななねん. A report, a range or a fraction ends a run, as the space does.
- A range with an end that's cut short in another way: 十二〜三人 comes out as じゅうににんからさんにん, and 1億2000〜3000万円 as いちおくにせんえんからさんぜんまんえん.
- 分の that's minutes before a smaller number: with the counter 回, 30分の2回戦 comes out as さんじゅうぶんのにかい戦, and 1時30分の5分前 as いちじさんじゅうぶんのごふん前.
- A fraction with a gap in it: 3分の 1本 comes out as さんぷんの いっぽん, and 数分の 1本 as 数分の いっぽん.

### Dashes that are misread
- A hyphen or a bullet that's taken for a sign: 9時過ぎ-18時 comes out as くじ過ぎマイナスじゅうはちじ, 3頭-5本 with 頭 unknown as 3頭マイナスごほん, and the list item -3本 as マイナスさんぼん.
- A sign that's taken for a hyphen: 500円-300円 comes out as ごひゃくえん-さんびゃくえん, 5度(月)-3度 as ごど(月)-さんど, 1/9-3度 as 1/9-さんど, and without the word 均一, 均一-5円 as 均一-ごえん.
- A dash between an amount and a fraction or a range, which goes by what directly follows the first numeral: 10分-3分の1 comes out as じゅっぷん-さんぶんのいち, even if the fraction is negative. The other way round, 1本-2〜3本 comes out as いっぽん-2〜3本, with -2〜3 reported.
- A sign that isn't directly before a numeral: -約5円 comes out as -約ごえん, and -.5円 as -.ごえん. In -1時間30分 only the hour is negative, and in -3〜5円 only the first end.
- A sign after a slash or a colon: 1/-2個 comes out as 1/マイナスにこ.

## The finer proofs and tests
Just when an ordinary word wins is only tested. So where a proof below makes an exception for your ordinary words, that's anywhere one of them appears. The proofs about plain text and parted numbers leave out the characters that only sometimes begin a number.

### Values and readings
These are proved.
- The pieces, as written, make up exactly the text, and each `start` is right.
- A numeral's value is the one that src/meaning.stet defines apart from the code, which skips commas wherever they are. No amount's number has a space or an apostrophe in it.
- A number's groups of four digits add up to the number, and a group's digits to the group.
- A counter with a sound class has a reading for every number.
- An exception for a whole number gives that number's readings, unless an exception after a word wins. A decimal reads as if the counter had no exceptions of any kind.
- An exception after a word is used only for its own number, as an amount or a range's first end, and only directly after that word. The word has to be the counter of something that was read, or one of your ordinary words. After such a counter the exception is always used.

It's only tested that an exception for an ending is used in just the numbers that end so.

### Finding counters
These are proved.
- A reader knows just the counters and ordinary words that it was given, and is refused only if a counter is repeated or begins with a numeral. A counter keeps its reading, its class and every exception, and gains no others.
- The longest counter that fits is taken. A number or a range is reported for a missing or unknown counter exactly when none fits, and numbers with a 分の are never reported so when one fits.
- A counter never fits if it's only the start of an ordinary word, or if it ends inside a run of Arabic digits, as m2 would in 1m20cm.

The rest of what fits is only tested: that a counter doesn't fit at the start of a longer word in katakana or Latin letters, or of a unit with ℓ or any Greek letter, and that it does fit everywhere else. So are the guess at an unknown counter, and which counters `Counter` itself refuses.

### Where a number begins and ends
A number that's read may still be the end of a longer one, as the 五 of 二十 五円 is. Only these cuts are proved not to happen.
- No number ends directly before another numeral character, a slash or a colon and then a numeral, or a `.` or `・` and then a digit. But it may end between an Arabic digit and a kanji digit, with or without such a mark, unless a zero follows directly.
- No number ends at a comma between two Arabic digits, or at a gap that may be a comma.
- No number ends at one space beside a large scale, unless what follows the space begins inside one of your ordinary words.
- No number is parted from a numeral that follows it across 〜, ～, ~ or 分の and any minus sign, unless that numeral or its sign begins inside one of your ordinary words.
- Nothing that's read begins with a zero directly after an ordinary word's last digit, if the two are in one script and that digit isn't a circle.

The other joins, as at 点, at 、 in kanji or at the 数 of 数十, are only tested. These tests draw their numbers from the separate writer of numerals, and the other unclear spellings and the limits have examples.
- No part of a number or a fraction is read if it's rough. No part of a number is read if it has a slash, a colon, the blank 〇〇, a zero in the other script or 垓.
- A number is read whole or left whole however its commas are typed, with circles for 〇, and in older numerals. It's unclear with a gap that may be a comma, or with a space beside a large scale.
- 点 is unclear before digits that lead to a large unit, so a count of items and such a price are never read as one number.

### Joined numbers
These are proved.
- A range is two numerals with a range mark between them, and then one of your counters. The second number is the one that's written. The first is too, or else it borrows 万, 億, 兆 or 京, and then its whole part is no larger than the second's, signs aside.
- A fraction is two whole numbers, as they're written, with 分の between them, and then any counter. The second is the smaller, signs aside.
- Each end of a range has the counter's readings for its number, and the range's kana is the usual two with から between. A fraction's kana is its numbers' usual readings with ぶんの between, and no exception changes them.
- No range comes directly after a run of amounts of which one has its counter.

These are only tested.
- Ranges and fractions, in each usual spelling of their whole numbers, are read or left as their rules say. That takes in when a range borrows, and which unit.
- Up to five joined numerals are one piece, apart from the ordinary words that they end with.
- A span of dates or times, whose end begins with a part that its start has, is read with a range just where the two numbers count the same thing.

### Dashes
These are proved.
- A number that's read is negative just if its `written` numeral has a minus sign. It then has the readings of the number without its sign, each after マイナス, and takes no exception after a word.
- A dash directly after a reported number, or after something that was read, is never spoken as a sign.
- Plain text never ends with a dash, unless it's such a one, comes after one tail that follows a counter that was read, or is part of one of your ordinary words.

These are only tested.
- The rest of the table of dashes holds, including which are hyphens and which are in doubt. A dash after a tail does just what it would after the counter, and so isn't spoken as a sign.
- A negative number is read or reported as it is without its sign, in each usual spelling and with each sign. A range or a fraction with a sign is either unclear or has the same numbers apart from their signs.
