# Notes

## Open questions about the spec
- **Is spacing tightened to gain a size, or only at the minimum?** To gain a size. A box fits a size if it fits with any spacing that its styles allow. A style that allows no tightening keeps its spacing at every size.
- **Do headings have to land on a permitted size?** No. The permitted sizes are the body's, and a heading is the body's size times its ratio.
- **What about a caption whose ratio would take it below the minimum?** The minimum wins. The caption stays at the smallest permitted size while the body goes on shrinking.
- **What about a word that's too wide even at the minimum?** It still isn't split. The remainder starts with it.
- **What's a word?** Whatever lies between spaces, so "Smith-Jones" and a URL are one each. Chinese and Japanese have no spaces, so they wrap between characters, as is usual for them.
- **Which other text may wrap without a space?** Only what's listed below, which leaves some rough edges. A line may end inside a Korean word that's written in Chinese characters, in Ｃ＋＋, at the wide comma of 1，000, at a wave dash in katakana, and between an emoji or an em dash and a German quote („Super🎉“). It can't end in Tibetan, Khmer or Burmese, beside a keycap emoji (1️⃣), or between an emoji and a #tag. To do better, the caller would have to name the language.
- **Is a blank line worth tightening for, if the text is cut just after it?** Yes, like any other line, so a whole group may be tightened for a line that shows nothing. The alternative is to start the remainder before it.
- **May letters stick out of a line that's spaced below 1?** Yes. Only each line's band is kept in the box, so at a spacing of 0.8 a box that's 16 high takes size 20. The alternative is to leave room for the first and last lines' full size.

## Rules that must always hold
1. My text is set at the largest permitted size at which every linked box fits.
2. Linked boxes match: the same style has the same size and spacing in all of them.
3. Nothing sticks out of its box.
4. No word is split, and no text is smaller than the minimum.
5. Nothing is cut that the smallest size and the tightest spacing would have kept.
6. No text is lost or repeated: the remainder starts exactly where the lines stop.
7. The box that's blamed for a small size really doesn't fit the next size up.

## Other rules that a user would notice
- A line may end at any white space but a no-break space, and at a zero-width space or beside an em dash or an emoji. Without white space, it never ends at a hyphen, a soft hyphen or a slash, narrow or wide, even in Chinese. A flag counts as an emoji, and so does a symbol with the emoji mark U+FE0F.
- Beside an em dash, an emoji or a Chinese or Japanese character, punctuation clings: no line ends with an opening mark (¡ and ¿ too), a currency sign or a straight quote, and none starts with other punctuation. A line may end after a zero-width space whatever follows, unless that's a hyphen, a slash, a no-break space or a word joiner.
- Korean and katakana words stay whole. Thai and Lao need zero-width spaces to wrap. A word joiner (U+2060) keeps Chinese or Japanese characters together.
- A full-width mark doesn't divide full-width letters or digits (Ｒ＆Ｄ, １，０００). Nor does a full-width point or colon divide any digits (10：30), or ＝ a name in katakana.
- A line break in a paragraph starts a new line, and a blank line in the middle of one takes a line's room.
- White space at either end of a line or a paragraph takes no room, and nor does a blank paragraph. Indent with no-break spaces. White space inside a line, tabs included, goes to the measuring function as it is.
- The gap above a paragraph isn't tightened, and there's none at the top of a box.
- Spacing is tightened in whole percents, and no further than the lines that are shown need. So a box that's cut may still be looser than its limit, if tightening wouldn't have kept another line.
- One box that doesn't fit at any size takes its whole group to the minimum.
- A line that would be both too low and too wide is reported as too tall.
- If several boxes hold a group back equally, the first is named. With a font that's sometimes wider at a smaller size, it may be another of them.
