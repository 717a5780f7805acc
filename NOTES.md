# Notes

## Open questions about the spec
- **Is 1万 a number, in 1万㎡?** A number stays with its unit in any language, but a line may also still end beside any Chinese character. For now the second rule wins, so a number has to end in a digit or a fraction, and a line may end between 万 and ㎡.

## Rules that must always hold
1. My text is set at the largest permitted size at which every linked box's text goes through its frames.
2. Linked boxes match: the same style has the same size and spacing in all of them, and in all of their frames.
3. No line leaves its own frame.
4. No word is split, either to gain a size or by a cut, and no text is smaller than the minimum.
5. Nothing is cut that the smallest size and the tightest spacing would have kept, with each "keep with next" paragraph held to its next word.
6. No text is lost or repeated: read frame by frame and then into the remainder, it's all there, in order and once. The remainder starts exactly where the lines stop.
7. The box that's blamed for a small size really doesn't fit the next size up.
8. No frame ends inside a "keep with next" paragraph, or between it and the next word.
9. A box has one added ellipsis at most, and only if it asked for one and has a remainder.
10. Programs that don't ask for an ellipsis get the same answers as before there was one, and are no slower.
11. Text that fits its frames exactly is neither made smaller nor cut. That's judged before its widths, line heights and gaps are rounded, at the type size that each line is given.

## Other rules that a user would notice
- A box fits a size if it fits with any spacing that its styles allow, so spacing is tightened to gain a size. A style that allows no tightening keeps its spacing at every size.
- The permitted sizes are the body's. A heading is the body's size times its ratio, and needn't land on one of them.
- A caption whose ratio would take it below the minimum stays at the minimum, while the body goes on shrinking.
- A word that's too wide even at the minimum still isn't split. It goes to the next frame that can take it, or else starts the remainder.
- A word is whatever lies between spaces, so "Smith-Jones" and a URL are one each. Chinese and Japanese wrap between characters.
- The caller names no language, so only the text that's listed below and in README.md wraps without a space. A line may end inside a Korean word that's written in Chinese characters, at the wide comma of 1，000, at a wave dash in katakana, and between an emoji or an em dash and a German quote („Super🎉“). It can't end in Tibetan, Khmer or Burmese, beside a keycap emoji (1️⃣), or between an emoji and a #tag.
- A line may end at any white space but a no-break space, and at a zero-width space or beside an em dash or an emoji. Without white space, it never ends at a hyphen, a soft hyphen or a slash, narrow or wide, even in Chinese. A flag counts as an emoji, and so does a symbol with the emoji mark U+FE0F.
- Beside an em dash, an emoji or a Chinese or Japanese character, punctuation clings: no line ends with an opening mark (¡ and ¿ too), a currency sign or a straight quote, and none starts with other punctuation. A line may end after a zero-width space whatever follows, unless that's a hyphen, a slash, a no-break space or a word joiner.
- ＞, a tilde, an underscore and ＜ cling if the Chinese or Japanese character is on either side of them. They cling to a wide symbol or bracket too, as in ～～ and 」＞.
- In a Korean word, ＃, ％, ＆, ＊, ＠, ＼ and ＿ count as wide symbols, so 50％의 stays whole. A wide point, colon, ！, ？ or ・ is like a wide comma. A no-break or zero-width space doesn't end the stretch that counts as Korean.
- A unit sign is any currency sign, or any squared abbreviation or katakana word such as ㎡ or ㌔.
- Katakana words stay whole. Thai and Lao need zero-width spaces to wrap. A word joiner (U+2060) keeps Chinese or Japanese characters together.
- A full-width mark doesn't divide full-width letters or digits (Ｒ＆Ｄ, １，０００). Nor does a full-width point or colon divide any digits (10：30), or ＝ a name in katakana.
- A direction mark that's just where a line ends without a space goes on the next line.
- A line break in a paragraph starts a new line, and a blank line in the middle of one takes a line's room.
- White space at either end of a line or a paragraph takes no room, and nor does a blank paragraph. Indent with no-break spaces. White space inside a line, tabs included, goes to the measuring function as it is.
- The gap above a paragraph isn't tightened, and there's none at the top of a frame.
- Only each line's band is kept in its frame, so letters may stick out of a line that's spaced below 1. At a spacing of 0.8, a box that's 16 high takes size 20.
- Text fills each frame as far as it can, wrapped to that frame's width, and never goes back. A frame ends when the next line is too tall for the room left, or its first word is too wide. One that can take nothing, or isn't needed, stays empty.
- Blank lines that would start a further frame are dropped, even if that frame then takes nothing. So a remainder only starts with blank lines if the last frame has a line.
- A "keep with next" paragraph moves whole to the next frame, or to the remainder, even if that costs a size or leaves a frame empty. Several in a row move together. A blank one keeps nothing, and one with no word after it only stays whole.
- The tightening is the least whole percent at which every box's text stops just where it would at the tightest, and the frames are filled at that spacing. Only a font that makes a line narrower by adding a word can get further at a looser spacing, and that doesn't count. A box needs none while its later frames have room, and a box that's cut may still be looser than its limit.
- A blank line is worth tightening for like any other line, even if the text is cut just after it.
- One box that doesn't fit at any size takes its whole group to the minimum.
- The reason for a box is what stopped its text in its last frame, at the tightest spacing. If paragraphs were kept with the next, it's that of the line that wouldn't go in.
- A line that would be both too low and too wide is reported as too tall.
- If several boxes hold a group back equally, the first is named. With a font that's sometimes wider at a smaller size, it may be another of them.
- A box that asks for an ellipsis and has a remainder gets "…" straight after the last word that it shows, in whichever frame, if the line still fits that frame. It's in that word's last font, and is measured with the line's last piece. It changes no size, spacing, line break or remainder.
- A line with no room for the ellipsis goes without it, in Chinese and Japanese too. No word is given up to make room.
- A line counts as ending in a typed ellipsis only if its very last character is U+2026. So one is still added after three full stops, or after "…" and a closing quote or a zero-width space.
- A line of nothing but no-break or zero-width spaces is a line of words, and can take the ellipsis.
