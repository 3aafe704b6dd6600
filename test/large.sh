#!/bin/sh
# Runs the built program, $PROGRAM, on very long pages, a very deep one and many small ones.
set -eu

expect_tiny_mismatch() {
  test "$(grep -c block "$1")" -le 3
  test "$(tr ' ' '\n' < "$1" | tr -d - | awk -F= '{ pixels += $2 } END { print pixels }')" = 3
  "$PROGRAM" layout "$1" | grep -qF 'The two versions disagree.'
}

# A million empty blocks make one group, whose gap is far from what pairs give. With its last
# block, the page is longer than --blocks allows, which doesn't limit a file.
awk 'BEGIN {
  for (i = 0; i < 1000000; i++) print "block margin-top=2147483647 margin-bottom=-2147483648"
  print "block margin-top=5 text=10"
}' > long
"$PROGRAM" layout long > out
grep -q '^block margin-top=5 text=10 .* new -1\.\.9$' out

# Each of 5,000 blocks is inside the last, and their margins merge into 10,000 - 4,999.
awk 'BEGIN {
  for (i = 1; i <= 5000; i++) { print indent "block margin-top=" (i % 2 ? -i : 2 * i); indent = indent "  " }
}' > deep
"$PROGRAM" layout deep > out
test "$(grep -c "new 5001\.\.5001$" out)" = 5000

"$PROGRAM" generate 1 --blocks 1000000 > generated
test "$(wc -l < generated)" -gt 100000
"$PROGRAM" compare --pages 1 --blocks 1000000 | grep -qF 'disagree on 1, pruned to 1 example.'

"$PROGRAM" generate 1 --blocks 1000000 --extended > extended
test "$(grep -c flow-root extended)" -gt 10000
awk '{ print $0 " border-box" }' extended > extended-boxes

# narrow_page OUTER LINE LEAST
# Prints a block that has the words OUTER, which give it at least LEAST pixels of content. In it are
# 100,000 blocks that have the words LINE, each a pixel tall, and then three margins that just bring
# its content down to LEAST. The versions disagree by one pixel, and would agree without any line.
narrow_page() {
  awk -v outer="$1" -v line="$2" -v least="$3" 'BEGIN {
    print "block " outer
    for (i = 0; i < 100000; i++) print "  block " line
    print "  block margin-bottom=1"
    print "    block margin-bottom=" (least - 1100001)
    print "      block text=1 margin-bottom=1000000"
  }'
}

narrow_page 'padding-bottom=1' 'text=1' 0 > padded
narrow_page 'border-bottom=1' 'text=1' 0 > bordered
narrow_page 'min-height=50000 flow-root' 'height=1' 50000 > heights
narrow_page 'min-height=50000 flow-root' 'min-height=1' 50000 > minimums
narrow_page 'padding-top=7 min-height=50007 border-box flow-root' \
  'padding-top=1 height=1 border-box' 50000 > boxes

for page in long deep generated extended extended-boxes padded bordered heights minimums boxes; do
  "$PROGRAM" prune "$page" > small
  expect_tiny_mismatch small
done

# long_group SIGN SPACER
# Prints a page with one group of margins. Two are long, and have that SIGN. Then come 100,001 copies
# of SPACER, whose margin is a pixel the other way. The versions would agree without any one copy.
long_group() {
  awk -v sign="$1" -v spacer="$2" -v n=100000 'BEGIN {
    print "block text=10 margin-bottom=" sign * (n - 1)
    print "block"
    print "  block margin-top=" sign * n
    for (i = 0; i <= n; i++) print spacer
  }'
}

long_group 1 '  block margin-top=-1' > tops
long_group -1 '  block margin-top=1' > swapped
long_group 1 '  block margin-bottom=-1' > bottoms
long_group 1 '  block\n    block margin-top=-1' > wrapped

for page in tops swapped bottoms wrapped; do
  timeout 10 "$PROGRAM" prune "$page" > small
  expect_tiny_mismatch small
done

# All of many pages are tried. The count came from running both versions on each, outside compare.
"$PROGRAM" compare --pages 50000 > findings
grep -qF '# Compared 50,000 pages. The two versions disagree on 19,258, ' findings
test "$(tr -d , < findings | awk '/^# Example/ { pages += $5 } END { print pages }')" = 19258

# Every example, from extended pages too, is tiny and still disagrees when it's saved and read back.
"$PROGRAM" compare --pages 50000 --extended > extended-findings
for report in findings extended-findings; do
  awk '/^# Example/ { file = FILENAME ".example" ++count } file { print > file }' "$report"
  test -f "$report.example10"
  for example in "$report".example*; do expect_tiny_mismatch "$example"; done
done

# A seed, a number and the options always give the same page, byte for byte, so that a page which a
# report names can be made again.
test "$(cksum < generated)" = '3273047224 12396804'
test "$(cksum < extended)" = '3210199701 13667031'

# compare's usual reports are fixed too: their examples, and each one's count and first page.
test "$(cksum < findings)" = '3551545621 3050'
test "$(cksum < extended-findings)" = '2182571859 3045'
