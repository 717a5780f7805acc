# Reviews

## 2027-01-07, at 8a506d1
I called the package from a program of my own. Three bugs are below, and none of them is in the frames or the ellipsis.

**Tried, with nothing wrong**
- 300,000 random groups, with odd characters, two fonts, frames and marked paragraphs. None panicked or lost text. Each had the least of its boxes' own sizes, and named the first such box. A cache changed nothing, and an ellipsis only its own line.
- Empty groups and boxes, the largest and smallest numbers, and widths that are negative, huge or not a number.
- 400,000 flags, accents, joiners, dashes or line breaks in a row, 100,000 linked boxes sorted by length, and 4,000 frames that differ. The slowest took 3.3 s, and none was quadratic.
- 3,000 groups that don't ask for an ellipsis, before and after that ticket. The answers' checksums are equal, and the instruction counts are within 0.02%.
- The demo, test/large.stet, and the release of a program whose measuring function has a cache, uses a port and may fail.

Below, a wide character or "…" is as wide as the type size, a narrow one is half that, and an invisible one has no width. The style is the default, boxes are width × height, and "/" divides lines.

### Bugs, worst first
**1. A Korean word is split to gain a size, if it has a wide symbol or bracket in it.** The sizes are 10 to 24.

| Text | Box | Right | What it did |
|-|-|-|-|
| 전용면적 84㎡의 아파트 | 110 × 40 | 16, "전용면적" / "84㎡의 아파트" | 20, "전용면적 84" / "㎡의 아파트" |
| ㈜한빛소프트 | 100 × 60 | 16, on one line | 20, "㈜" / "한빛소프트" |
| 「민법」에 | 80 × 40 | 16, on one line | 20, "「민법」" / "에" |

A cut can fall there too. In 70 × 12 at 10, "전용면적 1200㎡의 아파트" shows "전용면적 1200", and the remainder is "㎡의 아파트". It also divides 10|㎏|을, 3|～|5명, 《토지》|를 and 100|￦.

SPEC.md says that words are never split to gain a size. NOTES.md says that a word is whatever lies between spaces and that Korean words stay whole, and none of its exceptions covers these. They're everyday Korean for an area, a company and a law's title. Written as "84m²의" and "(주)한빛소프트", the same words stay whole.

**2. An invisible direction mark leaves Chinese punctuation at the wrong end of a line.** Translation libraries such as Fluent put U+2068 and U+2069 around each name that they fill in. The box is 20 × 40, at 10.

| Text | Right | What it did, leaving out the marks |
|-|-|-|
| `\u{2068}张三\u{2069}，你好` | "张" / "三，" / "你好" | "张三" / "，你" / "好" |
| `好「\u{2068}张三\u{2069}」` | "好" / "「张" / "三」" | "好「" / "张三" / "」" |

NOTES.md says that beside a Chinese character, no line ends with an opening mark or starts with other punctuation. The right lines are what it gives without the marks. `好\u{200e}。` is divided before its full stop too.

**3. An exact fit is lost to rounding.** This is small, but it hits a caller who works out a box from its number of lines.
- Take "a\nb\nc\nd" in 100 × 47.15, with both spacings 1.15, and the sizes 10 and 10.25. The size should be 10.25, since 4 × 10.25 × 1.15 is just 47.15. It was 10, and "too tall at 10.25". With 10.25 as the only size, "d" was cut.
- Take "abc" with its "b" in another font, in 20 × 20, with the sizes 9 and 10 and each letter 2/3 of the size wide. It's just 20 wide at 10. The size was 9, and "abc" was "too wide" at 10.

SPEC.md asks for the largest size that fits, and README.md said "an exact fit isn't lost to rounding". I've changed README.md to say what happens today.

### For the owner to decide
The notes name these, so they aren't bugs, but each could hurt a user.
1. **Chinese and Japanese hardly ever get their ellipsis.** It's left off if the line has no room, and lines that wrap between characters are nearly always full. Over 1,000 box widths, it was missing from 900 cut boxes in Chinese, 901 in Japanese and 366 in English. The ticket says that a box which is cut ends in "…", so this adds weight to the open question in NOTES.md.
2. **One word that's too wide can empty a box, with no ellipsis.** Take a marked heading and then "https://example.org/a/long/path and more", in 100 × 100 with the sizes 10 and 20. The box shows nothing at all, and a linked "Ann" drops to 10. A Thai sentence with no zero-width spaces empties its box too.
3. **Invisible text counts as a word.** In 20 × 10 with the sizes 8 to 10, "aaaa" gets 10, but `aaaa \u{200b}` gets 8. In 40 × 10 at 10, `aaaa\n\u{200b}` is reported as cut and shows "aaaa…", though nothing visible is missing. In 40 × 20, `aaaa\n\u{a0}\nbbb` has its "…" alone on the spacer line. Pasted text often has these characters.

I also tried the breaks that NOTES.md lists as exceptions, and a spacing below 1. They're as it says, and the owner has already accepted them.
