# Reviews

Bugs 1 to 5 below have since been fixed. The owner has left the other points as they are.

## 2027-01-07, at 8a506d1
I called the package from a program of my own. Three bugs are below, and none of them is in the frames or the ellipsis.

**Tried, with nothing wrong**
- 300,000 random groups, with odd characters, two fonts, frames and marked paragraphs. None panicked or lost text. Each had the least of its boxes' own sizes, and named the first such box. A cache changed nothing, and an ellipsis only its own line.
- Empty groups and boxes, the largest and smallest numbers, and widths that are negative, huge or not a number.
- 400,000 flags, accents, joiners, dashes or line breaks in a row, 100,000 linked boxes sorted by length, and 4,000 frames that differ. The slowest took 3.3 s, and none was quadratic.
- 3,000 groups that don't ask for an ellipsis, before and after that ticket. The answers' checksums are equal, and the instruction counts are within 0.02%.
- The demo, test/large.stet, and the release of a program whose measuring function has a cache, uses a port and may fail.

Below, a wide character or "…" is as wide as the type size, a narrow one is half that, and an invisible one has no width. The style is the default, boxes are width × height, and "/" divides lines.

### Bugs, worst first
**1. A Korean word is split to gain a size, if it has a wide symbol or bracket in it.** The sizes are 10 to 24.

| Text | Box | Right | What it did |
|-|-|-|-|
| 전용면적 84㎡의 아파트 | 110 × 40 | 16, "전용면적" / "84㎡의 아파트" | 20, "전용면적 84" / "㎡의 아파트" |
| ㈜한빛소프트 | 100 × 60 | 16, on one line | 20, "㈜" / "한빛소프트" |
| 「민법」에 | 80 × 40 | 16, on one line | 20, "「민법」" / "에" |

A cut can fall there too. In 70 × 12 at 10, "전용면적 1200㎡의 아파트" shows "전용면적 1200", and the remainder is "㎡의 아파트". It also divides 10|㎏|을, 3|～|5명, 《토지》|를 and 100|￦.

SPEC.md says that words are never split to gain a size. NOTES.md says that a word is whatever lies between spaces and that Korean words stay whole, and none of its exceptions covers these. They're everyday Korean for an area, a company and a law's title. Written as "84m²의" and "(주)한빛소프트", the same words stay whole.

**2. An invisible direction mark leaves Chinese punctuation at the wrong end of a line.** Translation libraries such as Fluent put U+2068 and U+2069 around each name that they fill in. The box is 20 × 40, at 10.

| Text | Right | What it did, leaving out the marks |
|-|-|-|
| `\u{2068}张三\u{2069}，你好` | "张" / "三，" / "你好" | "张三" / "，你" / "好" |
| `好「\u{2068}张三\u{2069}」` | "好" / "「张" / "三」" | "好「" / "张三" / "」" |

NOTES.md says that beside a Chinese character, no line ends with an opening mark or starts with other punctuation. The right lines are what it gives without the marks. `好\u{200e}。` is divided before its full stop too.

**3. An exact fit is lost to rounding.** This is small, but it hits a caller who works out a box from its number of lines.
- Take "a\nb\nc\nd" in 100 × 47.15, with both spacings 1.15, and the sizes 10 and 10.25. The size should be 10.25, since 4 × 10.25 × 1.15 is just 47.15. It was 10, and "too tall at 10.25". With 10.25 as the only size, "d" was cut.
- Take "abc" with its "b" in another font, in 20 × 20, with the sizes 9 and 10 and each letter 2/3 of the size wide. It's just 20 wide at 10. The size was 9, and "abc" was "too wide" at 10.

SPEC.md asks for the largest size that fits, and README.md said "an exact fit isn't lost to rounding". I've changed README.md to say what happens today.

### For the owner to decide
The notes name these, so they aren't bugs, but each could hurt a user.
1. **Chinese and Japanese hardly ever get their ellipsis.** It's left off if the line has no room, and lines that wrap between characters are nearly always full. Over 1,000 box widths, it was missing from 900 cut boxes in Chinese, 901 in Japanese and 366 in English. The ticket says that a box which is cut ends in "…", so this adds weight to the open question in NOTES.md.
2. **One word that's too wide can empty a box, with no ellipsis.** Take a marked heading and then "https://example.org/a/long/path and more", in 100 × 100 with the sizes 10 and 20. The box shows nothing at all, and a linked "Ann" drops to 10. A Thai sentence with no zero-width spaces empties its box too.
3. **Invisible text counts as a word.** In 20 × 10 with the sizes 8 to 10, "aaaa" gets 10, but `aaaa \u{200b}` gets 8. In 40 × 10 at 10, `aaaa\n\u{200b}` is reported as cut and shows "aaaa…", though nothing visible is missing. In 40 × 20, `aaaa\n\u{a0}\nbbb` has its "…" alone on the spacer line. Pasted text often has these characters.

I also tried the breaks that NOTES.md lists as exceptions, and a spacing below 1. They're as it says, and the owner has already accepted them.

## 2027-01-07, at ccb559a
A second review, of the same code and where the first didn't look. I found two small bugs, both in where a line may end. Widths and notation are as above.

**Tried, with nothing wrong**
- 200,000 random boxes. Pouring each remainder into the next box by hand gave the same lines as frames do. More room never cost a size or any text. Shuffled or repeated sizes, a linked twin and a span for each character changed nothing. With random widths, nothing panicked or left its frame.
- A JavaScript build, which gave the native answers at the extremes of size, ratio and spacing. Also 16 tasks at once, an importer's own `stet test`, and slow/importer.sh.
- README.md's way to take a length from outside, with infinite, negative and huge numbers, and one that's not a number.
- Four times the text took four to six times as long, with many frames, headings, blank paragraphs, spaces or fonts. 400,000 permitted sizes took 0.2 s.

### Bugs, worst first
**4. A word in narrow letters is split at a wide ＆ or ＠ to gain a size.** It's akin to bug 1, but has no Korean in it. The sizes are 10 to 24.

| Text | Box | Right | What it did |
|-|-|-|-|
| Q＆A | 40 × 50 | 20, on one line | 24, "Q＆" / "A" |
| info＠example.co.jp | 140 × 40 | 14, on one line | 20, "info＠" / "example.co.jp" |

In 80 × 12 at 10, the address is cut to "info＠", and the remainder is "example.co.jp".

SPEC.md says that words are never split to gain a size, and these are common on Japanese slides and cards. NOTES.md allows a break in Ｃ＋＋ and at a wide comma, but not at these marks, which don't end a clause. "Q&A", "Ｑ＆Ａ" and "info@example.co.jp" all stay whole.

**5. Some punctuation lands at the wrong end of a Chinese or Japanese line.** Unlike bug 2, this needs no invisible character. The size is 10.

| Text | Box | Right | What it did |
|-|-|-|-|
| ありがとう～ (U+FF5E) | 50 × 40 | "ありがと" / "う～" | "ありがとう" / "～" |
| 年度报告_终稿 | 40 × 40 | "年度报" / "告_终稿" | "年度报告" / "_终稿" |
| 说明书＜草案＞ | 40 × 50 | "说明书" / "＜草案＞" | "说明书＜" / "草案＞" |

NOTES.md says that beside such a character, no line ends with an opening mark or starts with other punctuation. The right lines are where it breaks with 〜 (U+301C), "，" and 〈草案〉. Unicode calls ～ and ＜ symbols, but readers can't tell the two wave dashes apart, and ＜＞ are used as brackets.

### For the owner to decide
The notes or README.md name or allow these, but each could hurt a user.
1. **A heading that's too long blanks its card.** In 60 × 20 at 10, a marked "aaaa bbbb cccc" and then "dddd" show nothing, and no ellipsis, though the heading fits. So does a box with only a marked title of three lines.
2. **The first column can be left empty to gain a size.** "Congratulations to all of you", in frames of 80 × 100 and 200 × 100 with the sizes 10 to 24, is all in the second frame at 24.
3. **A person's name is split to gain a size.** In 90 × 50 with the sizes 10 to 40, "山田 太郎" is "山田 太" / "郎" at 25, though it has a space to break at. Badges and certificates are mostly names, and README.md doesn't say that a word joiner prevents this.
4. **A blank line that nobody sees can tighten a whole group.** In 60 × 30 at 10, `one\ntwo\n\nthree` is cut after its blank line, and takes its linked boxes to 100%. In 60 × 29 it shows the same words at 0%.
5. **One invisible character can fail every group.** If `measure` takes 0.02 of the size off each character, as tight letter spacing does, `\u{200b}Bo` gives a negative width. `fit_all` then fails with `BadMeasurement`, and returns none of its groups.
6. **Frames repeat a lot of measuring.** 23 KB in 30 frames, at the sizes 12 to 28, called `measure` 311,052 times, with only 5,434 different arguments. Nine calls in ten were at the chosen size, while it looked for the tightening. A slow font library needs a cache.
7. **A ratio or a spacing from outside has no checked conversion.** README.md's way only makes lengths. `Multiple.from_float`, `Multiple.from_decimal`, `Ratio.read` and `Ratio.of(length)` don't compile, and `Ratio.units(150_000)` panics. A program that reads its styles from a theme has to test the range itself.
8. **Right-to-left text isn't mentioned.** A Hebrew line with a name in bold has its first piece at `left` 0, as English does. Drawn as the demo draws it, the pieces are in reverse order.
