# Notes

## Rules that must always hold
1. My text is set at the largest permitted size at which every linked box's text goes through its frames. Nothing is cut that the smallest size and the tightest spacing would have kept, with each "keep with next" paragraph held to its next word.
2. Text that fits its frames exactly is neither made smaller nor cut. That's judged before its widths, line heights and gaps are rounded, at the type size that each line is given.
3. Linked boxes match: the same style has the same size and spacing in all of them, and in all of their frames.
4. No line leaves its own frame.
5. No word is split, either to gain a size or by a cut, and no text is smaller than the minimum.
6. No text is lost or repeated: read frame by frame and then into the remainder, it's all there, in order and once. The remainder starts exactly where the lines stop.
7. The box that's blamed for a small size really doesn't fit the next size up.
8. No frame ends inside a "keep with next" paragraph, or between it and the next word.
9. A box has one added ellipsis at most, and only if it asked for one and has a remainder.

## Other rules that a user would notice
These are the ones that neither SPEC.md nor README.md gives.

**Where a line may end**
- Katakana words stay whole. Thai, Lao, Tibetan, Khmer and Burmese only wrap at spaces or zero-width spaces. A line may end inside a Korean word that's written in Chinese characters, at the wide comma of 1，000, and at a wave dash in katakana.
- A soft hyphen counts as a hyphen. A flag counts as an emoji, and so does a symbol with the emoji mark U+FE0F, but a keycap (1️⃣) doesn't.
- Beside an em dash, an emoji or a Chinese or Japanese character, no line ends with an opening mark (¡ and ¿ too), a currency sign or a straight quote, and none starts with other punctuation. So a line can't end between an emoji and a #tag, but it may between an emoji or an em dash and a German quote („Super🎉“).
- A line may end after a zero-width space whatever follows, unless that's a hyphen, a slash, a no-break space or a word joiner.
- ＞, a tilde, an underscore and ＜ cling if the Chinese or Japanese character is on either side of them. They cling to a wide symbol or bracket too, as in ～～ and 」＞.
- In a Korean word, ＃, ％, ＆, ＊, ＠, ＼ and ＿ count as wide symbols, so 50％의 stays whole. A wide point, colon, ！, ？ or ・ is like a wide comma. A no-break or zero-width space doesn't end the stretch that counts as Korean.
- A unit sign is any currency sign, or any squared abbreviation or katakana word such as ㎡ or ㌔.
- Full-width punctuation doesn't divide full-width letters or digits (Ｒ＆Ｄ, １，０００). Nor does a full-width point or colon divide any digits (10：30), or ＝ a name in katakana.
- A direction mark that's just where a line ends without a space goes on the next line.

**White space and blank lines**
- White space at either end of a line or a paragraph takes no room, and nor does a blank paragraph. Indent with no-break spaces. White space inside a line, tabs included, goes to the measuring function as it is.
- A blank line in the middle of a paragraph takes a line's room. It's worth tightening for like any other line, even if the text is cut just after it.
- Blank lines that would start a further frame are dropped, even if that frame then takes nothing. So a remainder only starts with blank lines if the last frame has a line.

**Frames and spacing**
- Text never goes back to an earlier frame. A word that's too wide for a frame goes to the next one that can take it, or else starts the remainder. A frame that can take nothing stays empty, even the first.
- A "keep with next" paragraph moves whole to the next frame, or to the remainder, even if that costs a size or leaves a frame empty. Several in a row move together. A blank one keeps nothing, and one with no word after it only stays whole.
- A box needs no tightening while its later frames have room, and a box that's cut may still be looser than its limit. A font that makes a line narrower by adding a word may get further at a looser spacing than at the tightest, and that doesn't count.

**The box that's named**
- If several boxes hold a group back equally, the first is named. With a font that's sometimes wider at a smaller size, it may be another of them.
- A line that would be both too low and too wide is reported as too tall.

**The ellipsis**
- A line counts as ending in a typed ellipsis only if its very last character is U+2026. So one is still added after three full stops, or after "…" and a closing quote or a zero-width space.
- A line of nothing but no-break or zero-width spaces is a line of words, and can take the ellipsis.
