# Notes

## Open questions
- Should a very large number with a slash, a colon or the like in it be reported as unclear? The order of reasons below says so. But today it's reported as too large if it has 垓, as in 1垓/2円, or reaches 10^20 before that mark. Either way it's left and reported.

## Rules that must always hold
1. The same amount reads the same, whether it's written in digits, kanji or a mix, and with any of the three minus signs.
2. An exception for a whole number never shows up in another number, so 12人 has no ふたり in it. A minus sign is a word of its own, so -2人 has. Nor is an exception after a word used for another number, or anywhere but after that word.
3. A number that's left unchanged is reported, and an amount with an unknown counter is always left.
4. Nothing in my text is lost, repeated or changed, apart from the amounts, ranges and fractions that were read.
5. What's spoken or listed is the whole of what was written: a number with its minus sign and any unit that it borrows, and both numbers of a range or a fraction or else neither. A spelling with two meanings is reported, and not guessed at. The only exceptions are the kinds under [Limits in README.md](README.md#limits).
6. Every reading is all kana, with the sound changes of its counter's class.
7. No text crashes or hangs the program that reads it.

## Other rules that a user would notice

### Readings
- A number is read by its value. So 05分 is ごふん, 一千円 is せんえん, 1.5万円 is いちまんごせんえん, and 120百万円 is いちおくにせんまんえん.
- 0 is ぜろ or else れい, and before a point it's れい first. After a point it's only ぜろ, and a last 0 is spoken.
- 千 is せん or else いっせん, and it's いっせん first in a group of exactly 1000 before a unit.
- 4, 7 and 9 are よん, なな and きゅう. Their other readings come only from exceptions.
- An exception after a word needs the whole of the counter or the ordinary word that was taken there, so one for 月 isn't used after ヶ月 or 三日月. In a range it goes by the first end's value after any borrowing.

### Reports
- A report gives the first reason that fits: an unknown counter, a missing counter, unclear, too large, no reading.
- Numbers with a 分の among them never miss a counter, and an ordinary word after them isn't an unknown one.
- A number before one of the particles は, が, を, に, の, と, で, も, へ and や has no counter, unless a known counter begins there. A number before a rough one is reported separately as having no counter, so 1万数千円 and 十数分の1秒 each have two reports.

### Numerals
- Older forms such as 壹, 貳, 參 and 卌 are numerals, and so are the radicals that look like 一, 二, 八 and 十. Signs such as ½, ① and Ⅲ are plain text, and aren't reported.
- 肆, 陸, 漆, 捌 and 玖 are never read. They begin an unclear number before a formal place, 萬 or a larger unit, as in 陸拾円, and are plain text anywhere else.
- 數 counts as 数. The number after 数分の may have a sign. 数, 幾 and 何 are plain text wherever they don't begin a rough number, as in 数分の一部 with the word 一部.
- The circles ○ and ◯ count as 〇 inside a number. Before a place, a unit or decimals in kanji, one may be a zero or a blank, so it begins an unclear number, as in ○千円 or ○．五, even if it was meant as a bullet. Anywhere else it's plain text.
- A count that's only 〇 is a blank, and makes its number unclear, as in 〇〇円, 一億〇万円, 二十〇歳 or 〇〇．〇%. But one 〇 is a zero by itself or before a point, and so is 〇 beside another digit, as in 百〇五.
- A pair of kanji digits that count up, as in 二三人, may mean "two or three". It's unclear, though 23人 and 二十三人 are read. A 万 or 億 with no number before it is unclear too.
- A number ends where Arabic digits meet kanji digits, so 唯一3人 has a 3 and not a 13. But a zero after a digit of the other script makes one unclear number, as in 2〇27年.

### Separators and spaces
- 点 is a decimal point between kanji numerals, unless the digits after it lead to 十, 百 or 千, as in 三点五百円. So is a full stop between a place or a unit and a kanji digit, as in 二十．五度. But 二十．五百万円 and 1万.5円 are unclear.
- Where the digits after such a 点 lead directly to 万 or a larger unit, the whole is one unclear number, since 三点五万円 may be three items for 50,000 yen. That holds whether or not 点 is a counter, and even if a decimal was meant, or the number is also too large or has 垓. 3.5万円 and 三．五万円 are read.
- 、 marks off thousands only between kanji digits, with exactly three after it. The half-width ､ counts as 、, and so does a comma between kanji digits.
- Numerals with a slash or a colon between them are one unclear number, unless those are digits of two scripts. So are a numeral and a digit with `・` between them, and Arabic digits with a comma that doesn't mark off thousands.
- In a gap that may be a comma, the spaces are U+0020, U+00A0, U+2009 and U+202F, the apostrophes are ' and ’, and the underscore is only _. The comma and the Arabic digits may be of either width. A 、 with a space after it comes between two numbers.
- Those spaces and U+3000 are the ones that join beside a large scale, which takes in 兆, 京 and 垓. A sign, a circle that's a bullet, 何, 数, 幾, and formal digits such as 陸 aren't joined to the number before the space, so 1万 数千円 has two reports.

### Counters and ordinary words
- A counter has to follow its number directly, with no space, and is matched exactly as it's written. ヶ月 and か月 are two counters.
- A counter that ends in katakana, a Latin letter or an Arabic digit doesn't fit before more of that script, as in 3mg or 1m20cm. ² and ³ count as Latin letters.
- After a Latin letter, so do ℓ, the Greek letters, and the signs for micro (U+00B5), ohm (U+2126) and ångström (U+212B, U+00C5). So with just the counter m, 5mΩ is reported with its whole unit, and so is 5mφ, where the m does mean metres. They don't count anywhere else, so a counter that ends in Ω fits before anything, and the dash of α-3本 is a sign.
- A digit that ends a counter or an ordinary word isn't part of a number. So with the counter m2, 50m2、300円 and 50m2 300円 are each two amounts. But a counter is only taken with an amount, so the 2 of 1 000m2 is a number of its own.
- A number is unclear if it begins with a zero directly after an ordinary word's last digit, and both are kanji or both are Arabic, as in 第一〇回 with the word 第一, or A400円 with A4. The word stays plain text. 零 is such a zero, and the 参 of 持参 is such a digit, but a circle that ends a word isn't.
- A word doesn't give way across a space or an apostrophe at its end. So with the word 109, 109 500円 has the amount 500円.
- A word stands on either side of a space, but after one only if it would with no number before it. So with the word 八百, 1万 八百二円 is one unclear number.
- With the word 十分, the 五 of 五〜十分 has no counter. A word such as の一部, which begins between two joined numbers and takes in the start of the second, stands too.

### Ranges and fractions
- What follows a range that's left is read as after any other report, so the 1日 of 4月29〜5月1日 isn't ついたち.
- In 2-3人 and 2 〜 3人 the 2 has no counter.
- A first end borrows only a unit that's written, and has to be strictly the smaller after that. So 1〜1万円 and 5000〜1億2000万円 start at 1 and 5,000 yen.
- A range's "only digits" take in commas and a point, so 1.5〜2千円 and 2〜3千万円 are unclear. 廿, 卅 and 卌 aren't a digit and then 十, so 一〜廿日 is read.
- A range with a sign may start further from zero than it ends. So it's unclear if its first end has no large unit and is too large to borrow the second's, as in -5〜-3万円, though -5万〜-3万円 is read. It's also unclear if its first end is only digits, and its second begins with any digits and then 百 or 千, as in -5〜-3千円. Before 十 it takes larger digits, as without a sign, so -五〜二十度 is read.
- A fraction's numbers are whole if they have no decimals left, so 1.5万分の1 is read and 2.0分の1 is unclear. With an irregular counter, a fraction has no reading.
- A number that's too large counts as larger than any that isn't, and nothing else is known of it. So a fraction whose second number alone is too large is unclear.

### Dashes
- A dash that ends a counter isn't a sign.
- An ordinary word keeps a dash that's in it, so with the word A-, A-3本 is A-さんぼん. It also stands after one, as 一緒 does in -一緒に.
- A word such as -1 gives way to a longer negative number, as any ordinary word does. If it gives way to a range or a fraction where its dash would be a hyphen, as in 2-1〜3度, the dash is in doubt.
- A tail's brackets needn't be of one width, but they have to hold something. So the dash of 5度()-3度 is a sign.
