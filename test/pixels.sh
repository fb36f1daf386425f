#!/bin/sh
# Has a browser draw maps at their full size, and looks at the pixels along their lines.
set -eu

if ! command -v chromium > /dev/null; then
  echo "Chromium isn't installed" > "$SKIP_FILE"
  exit 0
fi

# Adds a flat map with the river at 200 cm. It takes the check to make, the map's size, the place to
# look at and the survey's lines.
add_map() {
  printf "river 1,1\n$4\n" > survey.txt
  awk -v width="${2%,*}" -v height="${2#*,}" 'BEGIN {
    for (cell = 1; cell <= width * height; cell++) printf (cell % width ? "0 " : "0\n")
  }' >> survey.txt
  "$PROGRAM" maps survey.txt 200 --out maps
  printf '<img alt="%s,%s,%s" src="data:image/svg+xml;base64,%s">\n' \
    "$1" "$2" "$3" "$(base64 < maps/depth-200.svg)" >> page.html
}

echo '<!doctype html><meta charset="utf-8">' > page.html
for size in 300,20 300,200 590,400 840,560; do
  east=${size%,*}
  add_map whole "$size" 50,10 "bank 300 1,10 $east,10\nriver 1,20"
  add_map broken "$size" 50,10 "bank 300 1,10 49,10\nbank 300 51,10 $east,10"
  add_map broken "$size" 50,10 "bank 300 1,10 49,10\nbank 300 51,10 $east,10\nbank 100 1,10 $east,10"
done

for size in 300,200 590,400 840,560; do
  add_map whole "$size" 80,80 'bank 300 10,10 150,150'
  add_map broken "$size" 80,80 'bank 300 10,10 79,79\nbank 300 81,81 150,150'
  add_map broken "$size" 80,40 'bank 300 10,17 79,40\nbank 300 81,40 150,63\nbank 100 80,40'
done

add_map solid 5,1 3,1 'boardwalk 300 1,1 5,1\npath 1,1 5,1\nrefuge 5,1'
add_map solid 1500,3 700,2 'bank 300 100,2 1400,2\npath 100,2 1400,2\nrefuge 1400,2'
add_map solid 1500,1000 750,500 'bank 300 100,100 1400,900\npath 100,100 1400,900\nrefuge 100,100'
add_map dotted 1500,1000 750,500 'bank 199 100,100 1400,900\npath 100,100 1400,900\nrefuge 100,100'

cat >> page.html <<'END'
<script>
// The square of pixels around a place.
const reach = 10, side = 2 * reach + 1;
function colorsAround(image, width, height, column, row) {
  const size = Math.min(840 / width, 560 / height);
  const canvas = document.createElement("canvas").getContext("2d");
  const x = Math.floor(110 + (column - 0.5) * size), y = Math.floor(84 + (row - 0.5) * size);
  canvas.drawImage(image, reach - x, reach - y);
  const bytes = canvas.getImageData(0, 0, side, side).data;
  return Array.from({ length: side * side }, (_, at) => [...bytes.slice(4 * at, 4 * at + 3)].join());
}

// Whether water joins the square's top right corner to its bottom left.
function hasWayThrough(colors) {
  const water = ["61,135,201", "104,174,224"], seen = new Set([side - 1]);
  for (const at of seen) {
    const steps = [side, -side, at % side > 0 ? -1 : 0, at % side < side - 1 ? 1 : 0];
    for (const step of steps) if (water.includes(colors[at + step])) seen.add(at + step);
  }
  return seen.has(side * (side - 1));
}

// The edges of a thin line are blurred, so a dot or a path is known by being pale or dark.
const bank = "156,122,80", boardwalk = "125,60,152", page = "252,250,244";
const isDot = color => color != page && color.split(",").every(part => part > 190);
const isWay = color => color == boardwalk || color.split(",").every(part => part < 90);
const columnsWithWay = colors => new Set(colors.flatMap((color, at) => isWay(color) ? [at % side] : []));
const bankArea = colors => colors.filter(color => color == bank).length;
const middleRows = colors => colors.slice(side * (reach - 3), side * (reach + 3));
const checks = {
  whole: colors => !hasWayThrough(colors) && bankArea(colors) > 6 * side,
  broken: colors => hasWayThrough(colors) && bankArea(colors) > 3 * side,
  solid: colors => !middleRows(colors).some(isDot) && columnsWithWay(colors).size == side,
  dotted: colors => colors.some(isDot) && !colors.some(isWay) && bankArea(colors) == 0,
};

onload = () => {
  const faults = [...document.images].filter(image => {
    const [check, ...numbers] = image.alt.split(",");
    return !checks[check](colorsAround(image, ...numbers.map(Number)));
  });
  document.body.textContent = `\n${faults.map(image => `not ${image.alt}`).join("\n") || "All look right."}\n`;
};
</script>
END

# The page is only our own, and Chromium's sandbox won't start for root.
timeout 100 chromium --headless --no-sandbox --disable-gpu --user-data-dir=profile \
  --dump-dom "file://$PWD/page.html" > measured 2> log || { cat log; exit 1; }
grep -qx 'All look right.' measured || { head -n 30 measured | cut -c 1-200; exit 1; }
