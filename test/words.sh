#!/bin/sh
# Has a browser measure the words on maps and posters. None may leave the page or run into others.
set -eu

if ! command -v chromium > /dev/null; then
  echo "Chromium isn't installed" > "$SKIP_FILE"
  exit 0
fi

add_poster() {
  "$PROGRAM" gauge survey.txt --out maps > marks
  cat maps/gauge.svg >> page.html
}

# Adds a map to the page, given its title, its houses' name and the river's level.
add_map() {
  {
    printf 'title %s\nriver 1,1\npath 1,1 9,1\n0 0 0 0 0 0 0 0 0\n' "$1"
    for house in 1 2 3 4 5 6; do printf 'house %s,1 5 %s %s\n' "$house" "$2" "$house"; done
  } > survey.txt
  "$PROGRAM" maps survey.txt "$3" --out maps
  cat "maps/depth-$3.svg" >> page.html
}

echo '<!doctype html><meta charset="utf-8">' > page.html
add_map 'Kampong Phluk and the flooded forest, surveyed by Year 9 in the dry season of 2026' Ada 250
add_map 'Heron Bend' 'MOHAMMAD WAHID MAHMUD HOWLADER' 250

# Each visible ASCII character and some wide ones from elsewhere, in short, long and endless names.
ascii=$(awk 'BEGIN { for (code = 33; code < 127; code++) printf "%c ", code }')
set -f
for letter in $ascii ệ Ŵ Æ Щ Ω ش 漢 — 🏠; do
  for count in 12 26 200; do
    name=$(for _ in $(seq "$count"); do printf %s "$letter"; done)
    add_map "$name" "$name" 250
    add_poster

    # Under a short title, it's the name that sets a poster's width.
    printf 'river 1,1\nhouse 1,1 5 %s\n0\n' "$name" > survey.txt
    add_poster
  done
done

# The gauge's numbers grow with the level.
for level in 99999 -999999 1000000000 -1000000000; do add_map 'Heron Bend' Ada "$level"; done

# The numbers on columns and rows, with houses along both of their edges.
for size in 60,40 1500,1000 1,100000 100000,1 3,140; do
  awk -v width="${size%,*}" -v height="${size#*,}" 'BEGIN {
    print "river 1,1"
    for (n = 1; n <= 5; n++) {
      print "house " width "," int((height * n + 4) / 5), 5, "East", n
      print "house " int((width * n + 4) / 5) "," height, 5, "South", n
    }
    for (cell = 1; cell <= width * height; cell++) printf (cell % width ? "0 " : "0\n")
  }' > survey.txt
  "$PROGRAM" maps survey.txt 3 --out maps
  cat maps/depth-3.svg >> page.html
done

# Sixty marks that are a centimeter apart, on a short gauge and on the longest.
for height in 290 1000000000; do
  printf 'river 1,1\npath 2,1\n-%s %s\n' "$height" "$height" > survey.txt
  for floor in $(seq 300 359); do echo "house 1,1 $floor Door $floor"; done >> survey.txt
  add_poster
done

# Liberation Sans is as wide as Arial, and DejaVu Sans is among the widest that browsers choose.
cat >> page.html <<'END'
<script>
const faults = [];
for (const font of ["Liberation Sans", "DejaVu Sans"]) {
  for (const map of document.querySelectorAll("svg")) map.style.fontFamily = font;
  for (const map of document.querySelectorAll("svg")) {
    const page = map.getBoundingClientRect(), earlier = [];
    for (const text of map.querySelectorAll("text")) {
      const box = text.getBoundingClientRect(), words = `${font}: ${text.textContent}`;
      if (box.width == 0) continue;
      if (box.left < page.left || box.right > page.right
        || box.top < page.top || box.bottom > page.bottom) faults.push(`off the page in ${words}`);
      const meets = other => box.left < other.right && other.left < box.right
        && box.top < other.bottom && other.top < box.bottom;
      if (earlier.some(meets)) faults.push(`run into in ${words}`);
      earlier.push(box);
    }
  }
}
document.body.textContent = `\n${[...new Set(faults)].join("\n") || "All the words fit."}\n`;
</script>
END

# The page is only our own, and Chromium's sandbox won't start for root.
timeout 100 chromium --headless --no-sandbox --disable-gpu --user-data-dir=profile \
  --dump-dom "file://$PWD/page.html" > measured 2> log || { cat log; exit 1; }
grep -qx 'All the words fit.' measured || { head -n 30 measured; exit 1; }
