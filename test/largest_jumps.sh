#!/bin/sh
# Runs the built program, $PROGRAM, on the largest final code that addresses allow. One jump is
# dropped and one is added, and the added one is the very last instruction.
set -eu

cat > largest.json <<'JSON'
{
  "blocks": [
    {"name": "body", "size": 4294967290, "falls": true},
    {"name": "hop", "size": 1, "jumps_to": "tail"},
    {"name": "tail", "size": 4}
  ],
  "regions": [{"start": 4294967288, "end": 4294967291, "handler": 4294967289, "depth": 1}],
  "order": ["hop", "tail", "body"]
}
JSON
"$PROGRAM" largest.json --layout --out table > out
diff - out <<'LISTING'
block "hop" 0..0, jump dropped
block "tail" 0..4
block "body" 4..4294967295, jump added to 0
4294967292..4294967295 -> handler 4294967293, depth 1
LISTING
test "$(od -An -tx1 table | tr -d ' \n')" = fcffffff03000100fdffffff

# If the dropped jump is a handler, it's kept, and that's one instruction too many.
cp table earlier
sed 's/"handler": 4294967289/"handler": 4294967290/' largest.json > too_large.json
code=0
"$PROGRAM" too_large.json --layout --out table > out 2> err || code=$?
test "$code" = 1
test ! -s out
grep -qF 'more than 4,294,967,295 instructions' err
cmp table earlier
