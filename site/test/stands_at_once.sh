#!/bin/sh
# The strip glides back when a finished elephant stands, but has to jump back when she's spoiled.
# Page tests never see a transition under way, so this tries the style sheet in Chromium itself.
set -eu

chromium=${CHROME_PATH:-$(command -v chromium || true)}
if [ -z "$chromium" ]; then
  echo "there's no Chromium" > "$SKIP_FILE"
  exit 0
fi

folder=$(mktemp -d)
trap 'rm -rf "$folder" || true' EXIT
cp "$(dirname "$0")/../style.css" "$folder"
cat > "$folder/page.html" <<'END'
<link rel="stylesheet" href="style.css">
<svg class="picture"><g class="strip" style="translate: 84px"></g></svg>
<svg class="picture"><g class="strip" style="translate: 84px"></g></svg>
<script>
  const strips = [...document.querySelectorAll(".strip")]
  const places = () => strips.map(strip => getComputedStyle(strip).translate).join(" ")
  const before = places()
  strips[1].parentNode.classList.add("unfinished")
  for (const strip of strips) strip.style.translate = "0px"
  document.title = `${before}, then ${places()}`
</script>
END

# Chromium's sandbox won't start as root, and it only loads the page above.
seen=$("$chromium" --headless --no-sandbox --user-data-dir="$folder/profile" \
  --dump-dom "file://$folder/page.html" 2>/dev/null | grep -o '<title>.*</title>')
echo "$seen"
[ "$seen" = "<title>84px 84px, then 84px 0px</title>" ]
