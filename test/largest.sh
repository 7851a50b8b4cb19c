#!/bin/sh
# Frames a deck that fills the site, on the shortest spans that a table may have.
set -e

joist='{"spans":[24,24,24],"overhang":0}'
beam='{"spans":[24,24,24,24,24,24,24,24,24],"overhang":0}'
mkdir largest
cat > largest/deck.json <<END
{
  "outline": {"corners": [{"x":-2400,"y":0}, {"x":-2400,"y":2400}, {"x":2400,"y":2400}, {"x":2400,"y":0}]},
  "materials": {"spacing": "twelve", "beam": "triple_eight", "stock": [96]},
  "spans": {"joists": [$joist,$joist,$joist,$joist], "beams": [$beam,$beam,$beam,$beam,$beam,$beam]}
}
END
"$PROGRAM" largest --export

# There are 100 beams of 201 posts, and the plan and the list have the same marks, each once.
grep -q ' 20,100 posts' largest/lumber.txt
grep -oE '>[LJRHBP][0-9]+<' largest/plan.svg | tr -d '<>' | sort > drawn
grep -oE '[LJRHBP][0-9]+' largest/lumber.txt | sort > listed
cmp drawn listed
test -z "$(uniq -d listed)"
tr -d , < largest/lumber.txt | grep "^$(wc -l < listed | tr -d ' ') pieces"

if "$PROGRAM" missing --export 2> /dev/null; then exit 1; fi
