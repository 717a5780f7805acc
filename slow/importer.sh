#!/bin/sh
# Releases a program that calls every public function, with each kind of measuring function, and
# relies on one of fit's claims. Then it proves all of the package's claims as that importer.
# Run it from the project's top after changing a claim. It takes about five minutes.
set -eu

package=$PWD
program=$(mktemp -d)
trap 'rm -rf "$program"' EXIT

cd "$program"
stet new . tool empty >/dev/null
stet add "$package" local/textfit >/dev/null
cat >src/main.stet <<'STET'
import local/textfit { Fit, Frame, Group, Paragraph, Span, Style, TextBox }

data NoSuchFont { name: Text }

fn set(group: Group) -> Fit {
  claim if succeeds { group.sizes.has(result.size) }

  textfit.fit(group, (text, _, size) => F64(text.size) * size)
}

fn main() {
  style = Style { font: "regular" }
  name = Paragraph.of_spans([Span { text: "To " }, Span { text: "Ann", font: "bold" }], style)
  box = TextBox { name: "tag", width: 60, height: 20, paragraphs: [name, Paragraph("Hi", style)] }
  story = TextBox {
    name: "story",
    width: 60,
    height: 20,
    paragraphs: [Paragraph("Tea", Style { ..style, keep_with_next: true }), Paragraph("at 4", style)],
    further_frames: [box.own_frame(), Frame { width: 99, height: 99 }],
    ellipsis: true,
  }

  group = Group { boxes: [box, story], sizes: textfit.sizes_between(9, 24) }

  // This measuring function keeps a cache, uses a port and may fail.
  var cache = Map<Text, F64>()
  fits = textfit.fit_all([group], (text, font, size) => {
    if font.is_empty() { fail NoSuchFont { name: font } }
    if not cache.has(text) { Log.line("measuring {text}") }
    cache.get_or_insert(text, F64(text.size)) * size
  })

  fit = set(group)
  Console.print("{fits == [fit]} {fit.is_complete()} {name.spans().size} {fit.boxes[1].frames().size}")
  Console.print(fit.held_back?.text() else "")
}
STET

stet release
out/main >printed
printf 'true true 2 3\ntag is too tall at 11\n' | diff - printed
stet prove deps
