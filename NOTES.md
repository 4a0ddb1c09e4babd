# Notes

## Rules that must always hold
1. The same amount reads the same, whether it's written in digits, kanji or a mix. A spelling with two meanings is reported, and not guessed at, apart from the kinds under [Limits in README.md](README.md#limits).
2. An exception for a whole number never shows up in another number: 12人 has no ふたり in it. A minus sign is a word of its own, so -2人 has.
3. An amount with an unknown counter is left unchanged and reported.
4. Nothing in my text is lost, repeated or changed, apart from the amounts, ranges and fractions that were read.
5. The number that's spoken or listed is the number that was written, with any unit that a range's first end borrows, and never just a part of it, apart from the kinds under those same [Limits](README.md#limits).
6. Every reading is all kana, with the sound changes of its counter's class.
7. No text crashes or hangs the program that reads it.
8. A number that's left unchanged is reported.
9. A range or a fraction is read whole or left whole. Neither of its numbers is ever spoken or listed without the other.
10. An exception after a word is never used for another number, or anywhere but after that word.
11. The rules for ranges, fractions and exceptions after a word change nothing in a text that has no use for them.
12. A number that has a minus sign is never spoken or listed without it.
13. A negative amount reads the same in digits or kanji, and with any of the three signs.

## Other rules that a user would notice
- A pair of kanji digits that count up, as in 二三人, may mean "two or three". It's left unchanged and reported, though 23人 and 二十三人 are read.
- The longest known counter is taken. So with only 人 known, 2人前 comes out as ふたり前 and isn't reported. The remedy is to give 人前 as an ordinary word or a counter.
- A number or a range with no counter is left unchanged and reported. A fraction is read bare there, and before an ordinary word.
- The units stop at 京. From 10^20 on, or if it's written with 垓, a number is left unchanged and reported.
- A report gives the first reason that fits: an unknown counter, a missing counter, unclear, too large, no reading. Numbers with a 分の among them never miss a counter, and an ordinary word after them isn't an unknown one.
- A number is read by its value. So 05分 is ごふん, 一千円 is せんえん, 1.5万円 is いちまんごせんえん, and 120百万円 is いちおくにせんまんえん.
- 0 is ぜろ or else れい, and before a point it's れい first. After a point it's only ぜろ, and a last 0 is spoken.
- 千 is せん or else いっせん, and it's いっせん first in a group of exactly 1000 before a unit.
- 4, 7 and 9 are よん, なな and きゅう. Their other readings come only from exceptions.
- 点 is a decimal point between kanji numerals, unless the digits after it lead to 十, 百 or 千, as in 三点五百円. So is a full stop between a place or a unit and a kanji digit, as in 二十．五度. But 二十．五百万円 and 1万.5円 are unclear.
- Where the digits after such a 点 lead directly to 万 or a larger unit, the whole is one unclear number, even if it's also too large or has 垓.
- 、 marks off thousands only between kanji digits, with exactly three after it. Between Arabic digits of either width, with exactly three after it, it makes both sides one unclear number. The half-width ､ counts as 、, and so does a comma between kanji digits.
- The spaces that may mark off thousands, alone or after a comma, are U+0020, U+00A0, U+2009 and U+202F. The apostrophes are ' and ’, and the underscore is only _. The comma and the Arabic digits may be of either width, but 、 with a space after it comes between two numbers.
- Those spaces and U+3000 are the ones that join beside 百, 千 or a larger unit, which takes in 兆, 京 and 垓. A sign, a circle that's a bullet, 何, 数, 幾, and formal digits such as 陸 aren't joined to the number before the space, so 1万 数千円 has two reports.
- An ordinary word after such a space only stands if it would with no number before it. So with the word 八百, 1万 八百二円 is one unclear number.
- A number ends where Arabic digits meet kanji digits, so 唯一3人 has a 3 and not a 13. But a zero after a digit of the other script makes one unclear number, as in 2〇27年.
- A digit that ends a counter or an ordinary word isn't part of a number. So with the counter m2, 50m2、300円 and 50m2 300円 are each two amounts. But a counter is only taken with an amount, so the 2 of 1 000m2 is a number of its own.
- A number is unclear if it begins with a zero directly after an ordinary word's last digit, and both are kanji or both are Arabic. The word stays plain text. 零 is such a zero, and the 参 of 持参 is such a digit, but a circle that ends a word isn't.
- Numerals with a slash or a colon between them are one unclear number, unless those are digits of two scripts. So are a numeral and a digit with `・` between them, and Arabic digits with a comma that doesn't mark off thousands. So is a 万 or 億 with no number before it.
- A count that's only 〇 is a blank, and makes its number unclear, as in 〇〇円, 一億〇万円, 二十〇歳 or 〇〇．〇%. But one 〇 is a zero by itself or before a point, and so is 〇 beside another digit, as in 百〇五.
- Older forms such as 壹, 貳, 參 and 卌 are numerals, and so are the radicals that look like 一, 二, 八 and 十. 肆, 陸, 漆, 捌 and 玖 are never read. They begin an unclear number before a formal place, 萬 or a larger unit, as in 陸拾円, and are plain text anywhere else.
- The circles ○ and ◯ count as 〇 inside a number. Before a place, a unit or decimals in kanji, one begins an unclear number, as in ○千円 or ○．五, even if it was meant as a bullet. Anywhere else it's plain text.
- 何, 数 (or its old form 數) and 幾 begin an unclear number directly before 十, 百, 千 or a larger unit, or before 分の and a number with or without a sign. They're plain text anywhere else, as in 数分の一部 with the word 一部. A number before them is reported separately as having no counter, so 1万数千円 has two reports.
- Signs such as ½, ① and Ⅲ are plain text, and aren't reported.
- A mark that ends a counter isn't a sign. A word such as -1 gives way to a longer negative number, as any ordinary word does.
- A tail's brackets needn't be of one width, but they have to hold something. So the mark of 5度()-3度 is a sign.
- A range with a sign is unclear if its first end is only digits, and its second begins with any digits and then 百 or 千. Before 十 it takes larger digits, as without a sign, so -五〜二十度 is read.
- Only one 〜, ～ or ~, with nothing else between the numbers, makes a range. In 2-3人 and 2 〜 3人 the 2 is reported as having no counter.
- A range's first end borrows only the second's largest written unit, and only if it's then strictly the smaller. So 1〜1万円 and 5000〜1億2000万円 start at 1 and 5,000 yen.
- A range's "only digits" take in commas and a point, so 1.5〜2千円 and 2〜3千万円 are unclear, as 2〜3千円 is. 廿, 卅 and 卌 aren't a digit and then 十, so 一〜廿日 is read.
- A fraction's numbers are whole if they have no decimals left, so 1.5万分の1 is read and 2.0分の1 is unclear. With an irregular counter, a fraction has no reading.
- A number that's too large counts as larger than any that isn't, and nothing else is known of it. So a fraction whose second number alone is too large is unclear.
- An exception after a word needs the whole of the counter or the ordinary word that was taken there, so one for 月 isn't used after ヶ月 or 三日月. In a range it goes by the first end's value after any borrowing.
- A counter has to follow its number directly, with no space, and is matched exactly as it's written. ヶ月 and か月 are two counters.
- A counter that ends in katakana, a Latin letter or an Arabic digit doesn't match if more of that script follows, as in 3mg, 1トンネル or 1m20cm. ² and ³ count as Latin letters. ℓ, Greek letters and the like only count after one, so a counter that ends in Ω matches before anything, and the mark of α-3本 is a sign.
- A number before one of the particles は, が, を, に, の, と, で, も, へ and や has no counter, unless a known counter begins there.
- An ordinary word gives way to a longer amount, range or fraction that begins at the same place, even one that's then reported, but not across a space or an apostrophe at its end. So with the word 109, 109 500円 has the amount 500円.
- A numeral in an ordinary word that stands is no part of a range or a fraction. So with the word 十分, the 五 of 五〜十分 is reported as having no counter. A word such as の一部, which begins between the two numbers and takes in the start of the second, stands too.
