#!/bin/sh
# Frames a deck that fills the site, on the shortest spans that a table may have.
set -e

joist='{"spans":[24,24,24],"overhang":0}'
beam='{"spans":[24,24,24,24,24,24,24,24,24],"overhang":0}'

# Exports the job $1, which has the areas $2.
check() {
  mkdir "$1"
  cat > "$1/deck.json" <<END
{
  "outline": {"corners": [{"x":-2400,"y":0}, {"x":-2400,"y":2400}, {"x":2400,"y":2400}, {"x":2400,"y":0}]},
  "areas": [$2],
  "materials": {"spacing": "twelve", "beam": "triple_eight", "stock": [96]},
  "spans": {"joists": [$joist,$joist,$joist,$joist], "beams": [$beam,$beam,$beam,$beam,$beam,$beam]}
}
END
  "$PROGRAM" "$1" --export

  # There are 100 beams of 201 posts.
  grep -q ' 20,100 posts' "$1/lumber.txt"

  # In each, two plies are 50 whole boards, and the one that's lapped between them has 51 pieces.
  grep -q ' 15,100 beams' "$1/lumber.txt"

  # The plan and the list have the same marks, each once.
  grep -oE '>[LJRHNTBP][0-9]+<' "$1/plan.svg" | tr -d '<>' | sort > drawn
  grep -oE '[LJRHNTBP][0-9]+' "$1/lumber.txt" | sort > listed
  cmp drawn listed
  test -z "$(uniq -d listed)"
  tr -d , < "$1/lumber.txt" | grep "^$(wc -l < listed | tr -d ' ') pieces"
}

check largest ''

# A boxed notch in each of the 100 spans adds no post.
notches=
for span in $(seq 0 99); do
  x=$((47 * span - 2390))
  y=$((24 * span + 6))
  rect="{\"x\":{\"from\":$x,\"to\":$((x + 30))},\"y\":{\"from\":$y,\"to\":$((y + 12))}}"
  notches="$notches${notches:+,}{\"kind\":\"notch\",\"rect\":$rect,\"is_marked\":true}"
done
check boxed "$notches"
grep -q ' 400 notch headers, 200 trimmers' boxed/lumber.txt

# Every joist that was in a notch's way has moved.
if grep clash boxed/lumber.txt; then exit 1; fi

# With posts an inch long, each long board has hundreds of pieces to share between two others.
mkdir crumbs
sed 's/"stock": \[96\]/"stock": [96, 288], "post_length": 1/' largest/deck.json > crumbs/deck.json
"$PROGRAM" crumbs --export
grep -q " 78  6x6 x 24'" crumbs/lumber.txt
grep -q " 2  6x6 x 8'" crumbs/lumber.txt

if "$PROGRAM" missing --export 2> /dev/null; then exit 1; fi
