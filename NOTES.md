# Notes

## Open questions
- **Is 二三人 "23 people" or "two or three people"?** Both are written that way. A pair of kanji digits that count up is left unchanged and reported, though 23人 and 二十三人 are read.
- **Should a number with no counter be read?** The spec only speaks of amounts, so it's left unchanged and reported.
- **How large can a number be?** The spec doesn't say. The units stop at 京, since later ones such as 正 and 極 are everyday words too. From 10^20 on, a number is left unchanged and reported.

## Rules that must always hold
1. The same amount reads the same, whether it's written in digits, kanji or a mix.
2. An exception for a whole number never shows up in another number: 12人 has no ふたり in it.
3. An amount with an unknown counter is left unchanged and reported.
4. Nothing in my text is lost, repeated or changed, apart from the amounts that were read.
5. The number that's spoken is the number that was written, and never just a part of it.
6. Every reading is all kana, with the sound changes of its counter's class.
7. No text crashes or hangs the program that reads it.
