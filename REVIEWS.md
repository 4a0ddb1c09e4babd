# Reviews

## 2027-01-09, at e9de7ac
Tried through the demo, and through a caller with more counters and ordinary words:
- About 300 texts by hand: forecasts, accounts, dates, hyphens, signed ranges, fractions, rough numbers, and words that look like amounts.
- 30,000 numbers of up to 20 digits with 本, in five spellings and with or without a sign, against kana worked out separately. All agreed.
- 3,200 short patterns, each repeated 30,000 times, with five lists of ordinary words. None failed or took a tenth of a second.
- README.md's example from another project, and nearly all of its examples of limits. They do as it says.

### Bugs
Each can be seen with the demo.

1. **After a space, the 百万 or 千 of an amount is listed as the whole amount.** Accounts are often typed this way, or come out of a PDF so.

   | Input | Written | Read and listed |
   |-|-|-|
   | `売上高は 1,234 百万円` | 1,234,000,000 yen | 百万円, as 1,000,000 |
   | `-120 百万円` | −120,000,000 yen | 百万円, as +1,000,000 |
   | `3,500 千円` | 3,500,000 yen | 千円, as 1,000 |

   The digits are reported as having no counter, but nothing marks the amount. A full-width space does the same. The right answer is to read the whole number, as in `1,234百万円`, or to list no amount, as in `5 万円` and `1 000円`. Rule 5 of NOTES.md says that a part of a number is never listed, and no limit in README.md covers this. The second row also loses its sign, against rule 12.

2. **A mark between an amount and a fraction or a range doesn't follow README.md's table of hyphens.** This is minor.
   - `10分-3分の1` gives `じゅっぷん-さんぶんのいち`, and lists +1/3 with no report. The fraction has no counter, so the mark is in doubt and -3分の1 should be reported, as it is in `10個-3分の1`.
   - `1本-2〜3本` reports -2〜3 as unclear. The range has the same counter, so the mark is a hyphen, and the answer should be `いっぽん-にほんからさんぼん`.

### For the owner to decide
README.md or NOTES.md allows each of these, but each gives a wrong amount that isn't marked.
- **A hyphen is spoken as マイナス** if anything but the bare counter comes before it. `4月1日(月)-5日(金)` gives `しがつついたち(月)マイナスいつか(金)`. `3歳児-5歳児`, `1本目-3本目` and a list's bullets go the same way. Such text is common, and only the sign's ticket made it wrong, so this is the one to look at first.
- **A sign is dropped** after the same counter or after a number. `5度-3度`, as a day's high and low, lists +3, and so does `1/9-3度`. `-1時間30分` lists −1 hour and +30 minutes.
- **A range starts at the wrong size.** `8000〜1億円` starts at 8,000 yen and not 8000万, and the falling `1000〜800万円` at 1,000 yen. With a sign, the like is reported as unclear. `1〜10万円` always starts at 1万.
- **The tail of a number is listed**, while its head is reported as having no counter. `1億 2,000万円` lists 20,000,000 yen, `12, 000円` lists 0 yen, and `二十四、五歳` lists an age of 5.
- **Minutes are taken for a fraction, or the reverse.** `1時30分の5分前` gives `いちじさんじゅうぶんのごふん前`, and `3分の 1本` gives `さんぷんの いっぽん`.
- **A list in kanji is one number.** `一〇〇、二〇〇円` is listed as 100,200 yen, though `100、200円` is reported as unclear.
- **A word's last numeral joins the amount**, unless the word is named. `人参三本` lists 33.
