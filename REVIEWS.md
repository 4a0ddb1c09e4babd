# Reviews

## 2027-01-09, at e9de7ac
Tried through the demo, and through a caller with more counters and ordinary words:
- About 300 texts by hand: forecasts, accounts, dates, hyphens, signed ranges, fractions, rough numbers, and words that look like amounts.
- 30,000 numbers of up to 20 digits with 本, in five spellings and with or without a sign, against kana worked out separately. All agreed.
- 3,200 short patterns, each repeated 30,000 times, with five lists of ordinary words. None failed or took a tenth of a second.
- README.md's example from another project, and nearly all of its examples of limits. They do as it says.

### Bugs
Each can be seen with the demo.

1. **After a space, the 百万 or 千 of an amount is listed as the whole amount.** Accounts are often typed this way, or come out of a PDF so.

   | Input | Written | Read and listed |
   |-|-|-|
   | `売上高は 1,234 百万円` | 1,234,000,000 yen | 百万円, as 1,000,000 |
   | `-120 百万円` | −120,000,000 yen | 百万円, as +1,000,000 |
   | `3,500 千円` | 3,500,000 yen | 千円, as 1,000 |

   The digits are reported as having no counter, but nothing marks the amount. A full-width space does the same. The right answer is to read the whole number, as in `1,234百万円`, or to list no amount, as in `5 万円` and `1 000円`. Rule 5 of NOTES.md says that a part of a number is never listed, and no limit in README.md covers this. The second row also loses its sign, against rule 12.

2. **A mark between an amount and a fraction or a range doesn't follow README.md's table of hyphens.** This is minor.
   - `10分-3分の1` gives `じゅっぷん-さんぶんのいち`, and lists +1/3 with no report. The fraction has no counter, so the mark is in doubt and -3分の1 should be reported, as it is in `10個-3分の1`.
   - `1本-2〜3本` reports -2〜3 as unclear. The range has the same counter, so the mark is a hyphen, and the answer should be `いっぽん-にほんからさんぼん`.

### For the owner to decide
README.md or NOTES.md allows each of these, but each gives a wrong amount that isn't marked.
- **A hyphen is spoken as マイナス** if anything but the bare counter comes before it. `4月1日(月)-5日(金)` gives `しがつついたち(月)マイナスいつか(金)`. `3歳児-5歳児`, `1本目-3本目` and a list's bullets go the same way. Such text is common, and only the sign's ticket made it wrong, so this is the one to look at first.
- **A sign is dropped** after the same counter or after a number. `5度-3度`, as a day's high and low, lists +3, and so does `1/9-3度`. `-1時間30分` lists −1 hour and +30 minutes.
- **A range starts at the wrong size.** `8000〜1億円` starts at 8,000 yen and not 8000万, and the falling `1000〜800万円` at 1,000 yen. With a sign, the like is reported as unclear. `1〜10万円` always starts at 1万.
- **The tail of a number is listed**, while its head is reported as having no counter. `1億 2,000万円` lists 20,000,000 yen, `12, 000円` lists 0 yen, and `二十四、五歳` lists an age of 5.
- **Minutes are taken for a fraction, or the reverse.** `1時30分の5分前` gives `いちじさんじゅうぶんのごふん前`, and `3分の 1本` gives `さんぷんの いっぽん`.
- **A list in kanji is one number.** `一〇〇、二〇〇円` is listed as 100,200 yen, though `100、200円` is reported as unclear.
- **A word's last numeral joins the amount**, unless the word is named. `人参三本` lists 33.

## 2027-01-09, at 14cb03e
The code is the same as in the review above, so its bugs are still open. Tried through a caller in another project, with 40 counters:
- About 300 texts by hand: units in letters and signs, characters that look like numerals, ranges of dates and times, decimals inside large numbers, and 50 ordinary words that overlap amounts.
- 300,000 drawn texts, with and without ordinary words. No value or reason changed with full-width digits, other forms of the marks, brackets around the text, a second text after a 。, or ordinary words that weren't in it. With no ordinary words, formal numerals changed none either.
- Every reading of 22 numbers in all 11 sound classes, checked by eye with no dictionary, and nine counters that should be refused. No fault was found.
- A 10 MB text with 300,000 ordinary words, which took 0.6 s and 210 MB. The time grows with about the square of the longest word: one of 100 characters makes that 10 s, and one of 1,000 makes it 82 s for just 1 MB. Real words are shorter, so I don't count it as a bug.

### Bugs
1. **Millilitres are read as metres.** With `Counter("m", "メートル", :plain)`, `水500mℓ` gives `水ごひゃくメートルℓ`, and lists 500 m with no report. `5mΩ` goes the same way. mℓ is a common spelling on labels and in recipes. It's an unknown counter, so by SPEC.md and rule 3 of NOTES.md it should be left and reported, as `500ml`, `500mL`, `500㎖` and `500ℓ` all are. The longest known counter is taken in 2人前 too, but NOTES.md says that this doesn't happen inside a longer unit in letters.

2. **The numerator of a rough fraction is listed as the whole amount.** With the counter 秒, `数分の1秒` ("a fraction of a second") gives `数分のいちびょう`, and lists 1 second with no report. So does `何分の1秒`. `十数分の1秒` also lists 1 second, and reports only the 十. The demo shows it with `数分の一個`. The right answer is to list no amount and report it, as in `数十分の1秒`. NOTES.md does make this 数 plain text, but rules 5 and 9 say that a part of a number or a fraction is never listed, and no limit in README.md covers it.

3. **A number whose first digit is a look-alike is listed without that digit.** This is minor. Each of these has no report, and can be seen with the demo.

   | Input | Its first character | Written | Read and listed |
   |-|-|-|-|
   | `ニ千円` | The katakana ニ, a slip in typing or scanning | 2,000 yen | 千円, as 1,000 |
   | `ハ百円` | The katakana ハ | 800 yen | 百円, as 100 |
   | `六十人`, with U+F9D1 | Unicode's compatibility form of 六 | 60 people | 十人, as 10 |

   By rule 5 each should be read whole or reported, as it is with a radical or a circle. U+F9D1 can only mean 六, and U+F973 (拾) and U+F96B (參) are dropped in the same way. A katakana may end a word, as in コンビニ十店, so the owner may want those two as a limit, but README.md has none for them.

### For the owner to decide
README.md or NOTES.md allows each of these, but each gives a wrong amount that isn't marked.
- **A range takes in the end of the date or time before it.** `4月29〜5月5日` gives `しがつにじゅうきゅうがつからごがついつか`, with a 29th month. `9時30〜10時` has 30 o'clock, and `2026年12〜2027年1月` starts at the year 12. This is the one to look at first, since the speech is nonsense.
- **A range whose first end drops its zeros starts too low.** `4〜500円`, an everyday way to write 400 to 500 yen, gives `よえんからごひゃくえん`, though `4〜5百円` is reported as unclear.
- **A full stop between digits is always a decimal point.** `R5.4月` (April of Reiwa 5) lists the month 5.4, and `12.000円` lists 12 yen. With the counter 点, the idiom `一点一点` lists 1.1.
- **A half or a whole part isn't counted.** `1時間半` lists 1 hour, and `3歳半` an age of 3, with no report. `1と2分の1個` lists a half, and reports the 1 as having no counter.
- **A power typed as a plain digit is cut off.** With the counter m, `10m3` lists 10 m and reports the 3 as having no counter, though `10m³` is reported whole.
- **A named word loses its first numeral to the number before it.** With the ordinary word 千歳, `2027千歳マラソン` lists an age of 2,027,000.
