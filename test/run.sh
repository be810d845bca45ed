#!/bin/sh
# Runs the built program, $PROGRAM, on real files. It starts in an empty folder.
set -eu

expect_exit() {
  expected=$1
  shift
  code=0
  "$PROGRAM" "$@" > out 2> err || code=$?
  test "$code" = "$expected" || { echo "$*: exited with $code, not $expected: $(cat err)"; exit 1; }
}

# The largest function that addresses allow, whose last block moves to the front.
cat > largest.json <<'JSON'
{
  "blocks": [{"name": "body", "size": 4294967290}, {"name": "tail", "size": 5}],
  "regions": [{"start": 4294967288, "end": 4294967295, "handler": 4294967289, "depth": 65535}],
  "order": ["tail", "body"]
}
JSON
expect_exit 0 largest.json --out table
diff - out <<'LISTING'
0..5 -> handler 4294967294, depth 65535
4294967293..4294967295 -> handler 4294967294, depth 65535
LISTING
test "$(od -An -tx1 table | tr -d ' \n')" = 000000000500fffffefffffffdffffff0200fffffeffffff

# One more instruction is too many, and the earlier table is left alone.
cp table earlier
sed 's/"size": 5/"size": 6/' largest.json > too_large.json
expect_exit 1 too_large.json --out table
grep -qF 'more than 4,294,967,295 instructions' err
cmp table earlier

ln -s largest.json link
expect_exit 2 largest.json --out link
grep -qF 'would overwrite the input' err

# The listing would follow the table, and the engine would read its text as more entries.
cat > small.json <<'JSON'
{
  "blocks": [{"name": "body", "size": 2}],
  "regions": [{"start": 0, "end": 1, "handler": 1, "depth": 0}],
  "order": ["body"]
}
JSON
expect_exit 2 small.json --out /dev/stdout
test ! -s out

# A path in /dev is written directly, even if it's a descriptor whose file isn't empty.
expect_exit 0 small.json --out /dev/zero
expect_exit 0 small.json --out /dev/fd/3 3>> table
test "$(od -An -tx1 table | tr -d ' \n')" = 000000000100000001000000
