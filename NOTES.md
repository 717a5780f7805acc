# Notes

## Open questions about the spec
- **Is spacing tightened to gain a size, or only at the minimum?** To gain a size. A box fits a size if it fits with any spacing that its styles allow. A style that allows no tightening keeps its spacing at every size.
- **Do headings have to land on a permitted size?** No. The permitted sizes are the body's, and a heading is the body's size times its ratio.
- **What about a caption whose ratio would take it below the minimum?** The minimum wins. The caption stays at the smallest permitted size while the body goes on shrinking.
- **What about a word that's too wide even at the minimum?** It still isn't split. The remainder starts with it.
- **What's a word?** Whatever lies between spaces, so "Smith-Jones" and a URL are one each. Chinese and Japanese have no spaces, so they wrap between characters, as is usual for them.

## Rules that must always hold
1. My text is set at the largest permitted size at which every linked box fits.
2. Linked boxes match: the same style has the same size and spacing in all of them.
3. Nothing sticks out of its box.
4. No word is split, and no text is smaller than the minimum.
5. Nothing is cut that the smallest size and the tightest spacing would have kept.
6. No text is lost or repeated: the remainder starts exactly where the lines stop.
7. The box that's blamed for a small size really doesn't fit the next size up.
