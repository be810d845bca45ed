#!/bin/sh
# Runs the built program, $PROGRAM, on the largest input that addresses allow, nearly all of which is
# dead. If the dead code counted, the added jump would be one instruction too many.
set -eu

cat > largest.json <<'JSON'
{
  "blocks": [
    {"name": "debug", "size": 4294967290, "falls": true, "dead": true},
    {"name": "body", "size": 3, "falls": true},
    {"name": "tail", "size": 2}
  ],
  "regions": [
    {"start": 0, "end": 4294967290, "handler": 4294967289, "depth": 2},
    {"start": 0, "end": 4294967293, "handler": 4294967294, "depth": 1}
  ],
  "order": ["tail", "debug", "body"]
}
JSON
"$PROGRAM" largest.json --layout --out table > out
diff - out <<'LISTING'
block "tail" 0..2
block "debug" 2..2, left out
block "body" 2..6, jump added to 0
2..6 -> handler 1, depth 1
LISTING
test "$(od -An -tx1 table | tr -d ' \n')" = 020000000400010001000000

# Once it's been edited like this, the input is refused with that message, and nothing is output.
expect_refusal() {
  sed "$1" largest.json > refused.json
  code=0
  "$PROGRAM" refused.json --layout --out table > out 2> err || code=$?
  test "$code" = 1
  test ! -s out
  grep -qF "$2" err
  cmp table earlier
}

cp table earlier
expect_refusal 's/"size": 4294967290/"size": 4294967291/' 'more than 4,294,967,295 instructions'
expect_refusal 's/"end": 4294967290/"end": 4294967291/' 'its handler is in "debug", which is dead'
