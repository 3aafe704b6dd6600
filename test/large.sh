#!/bin/sh
# Runs the built program, $PROGRAM, on very long pages, a very deep one and many small ones.
set -eu

expect_tiny_mismatch() {
  test "$(grep -c block "$1")" -le 3
  test "$(tr ' ' '\n' < "$1" | tr -d - | awk -F= '{ pixels += $2 } END { print pixels }')" = 3
  "$PROGRAM" layout "$1" | grep -qF 'The two versions disagree.'
}

# A million empty blocks make one group, whose gap is far from what pairs give. With its last
# block, the page is longer than --blocks allows, which doesn't limit a file.
awk 'BEGIN {
  for (i = 0; i < 1000000; i++) print "block margin-top=2147483647 margin-bottom=-2147483648"
  print "block margin-top=5 text=10"
}' > long
"$PROGRAM" layout long > out
grep -q '^block margin-top=5 text=10 .* new -1\.\.9$' out

# Each of 5,000 blocks is inside the last, and their margins merge into 10,000 - 4,999.
awk 'BEGIN {
  for (i = 1; i <= 5000; i++) { print indent "block margin-top=" (i % 2 ? -i : 2 * i); indent = indent "  " }
}' > deep
"$PROGRAM" layout deep > out
test "$(grep -c "new 5001\.\.5001$" out)" = 5000

"$PROGRAM" generate 1 --blocks 1000000 > generated
test "$(wc -l < generated)" -gt 100000
"$PROGRAM" compare --pages 1 --blocks 1000000 | grep -qF 'disagree on 1, pruned to 1 example.'

# The versions disagree by one pixel, and would agree without any one of 100,000 lines of text.
awk 'BEGIN {
  print "block padding-bottom=1"
  for (i = 0; i < 100000; i++) print "  block text=1"
  print "  block margin-bottom=1"
  print "    block margin-bottom=-1100001"
  print "      block text=1 margin-bottom=1000000"
}' > narrow
sed 's/padding-bottom/border-bottom/' narrow > bordered

# So do these, where the lines have heights, and are in a flow root that a minimum almost holds open.
sed 's/padding-bottom=1/min-height=50000 flow-root/; s/text=1$/height=1/; s/-1100001/-1050001/' \
  narrow > heights
sed 's/ height=1/ min-height=1/' heights > minimums

# And this, where all of those are border boxes, and their heights take in their padding.
sed 's/min-height=50000/padding-top=7 min-height=50007 border-box/
  s/ height=1/ padding-top=1 height=1 border-box/' heights > boxes

"$PROGRAM" generate 1 --blocks 1000000 --extended > extended
test "$(grep -c flow-root extended)" -gt 10000
sed 's/$/ border-box/' extended > extended-boxes

for page in long deep generated narrow bordered heights minimums boxes extended extended-boxes; do
  "$PROGRAM" prune "$page" > small
  expect_tiny_mismatch small
done

# One group has 100,001 margins of -1, and the versions would agree without any one of them.
awk -v n=100000 'BEGIN {
  print "block text=10 margin-bottom=" n - 1
  print "block"
  print "  block margin-top=" n
  for (i = 0; i <= n; i++) print "  block margin-top=-1"
}' > group
sed -E 's/(top|bottom)=/&-/; s/--//' group > swapped
sed 's/top=-1/bottom=-1/' group > bottoms
awk '/=-1/ { print "  block"; $0 = "  " $0 } { print }' group > wrapped

for page in group swapped bottoms wrapped; do
  timeout 10 "$PROGRAM" prune "$page" > small
  expect_tiny_mismatch small
done

# All of many pages are tried. The count came from running both versions on each, outside compare.
"$PROGRAM" compare --pages 50000 > findings
grep -qF '# Compared 50,000 pages. The two versions disagree on 19,258, ' findings
test "$(tr -d , < findings | awk '/^# Example/ { pages += $5 } END { print pages }')" = 19258

# Plain pages and their report are byte for byte what they were before there was --extended.
test "$(cksum < generated)" = '3273047224 12396804'
test "$(cksum < findings)" = '3551545621 3050'

# Every example, from extended pages too, is tiny and still disagrees when it's saved and read back.
"$PROGRAM" compare --pages 50000 --extended > extended-findings
for report in findings extended-findings; do
  awk '/^# Example/ { file = FILENAME ".example" ++count } file { print > file }' "$report"
  test -f "$report.example10"
  for example in "$report".example*; do expect_tiny_mismatch "$example"; done
done

# Extended pages and their report are byte for byte what they were before there was border-box.
test "$(cksum < extended)" = '3210199701 13667031'
test "$(cksum < extended-findings)" = '2182571859 3045'
