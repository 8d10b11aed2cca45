#!/bin/sh
# Runs README.md's examples on real files, in a program that imports the package.
set -e
. test/importer/setup.sh

use_example() { readme_program "$1" > src/main.stet; }

echo "Every Format that README.md's code makes has an id other than the default."
test -z "$(sed -n '/^```stet/,/^```$/p' "$package/README.md" | grep 'Format {' | grep -v 'log_id: [1-9]')"

echo "The first program prints what README.md shows."
use_example 1
readme_block '$ stet run' > shown
sed -n 's/^\$ //p' shown | while read -r command; do
  echo "\$ $command"
  $command < /dev/null 2>&1
done > printed
cmp shown printed

echo "With no checkpoint, all of the log is replayed."
rm orders.log
stet run
use_example 2
stet run > printed
echo '0: two teas' | cmp - printed

echo "A log with checkpoints is replayed from the last intact one."
stet run > printed
echo '38: checkpoint' | cmp - printed
truncate -s -1 orders.log
stet run > printed
printf '38: checkpoint\n59: two teas\n' | cmp - printed
stet run > printed
echo '97: checkpoint' | cmp - printed

echo "Each record whose block is finished takes the rest of that block."
use_example 3
stet run
test "$(wc -c < orders.log)" -eq 32768
stet run
test "$(wc -c < orders.log)" -eq 65536
use_example 1
stet run > printed
tail -n 1 printed | grep -qx '32768: paid in full'

echo "Each program refuses the log that the demo makes from the line 'one', and leaves it alone."
printf '\223\351\350\30\366\241\10$\3\0\1one' > other.log
for example in 1 2 3; do
  use_example "$example"
  cp other.log orders.log
  status=0
  stet run > printed 2> errors || status=$?
  test "$status" -eq 1
  grep -q 'no header checks out' errors
  cmp other.log orders.log
done

echo "With the lines for going on from a refusal, the first program keeps a file, and adds to it."
echo 'These are my notes, not a log.' > notes
cp notes orders.log
readme_program 1 > first
{
  sed '/^  ending = /,$d' first
  readme_block 'Unrecognized'
  sed '1,/^  )$/d' first
} > src/main.stet
stet run 2> errors
test "$(wc -c < orders.log)" -eq 32787
cmp -n 31 notes orders.log
use_example 1
stet run > printed 2> errors
echo '32768: two teas' | cmp - printed

echo "The second program opens a log with an unfinished write of 300 MB in under 32 MB of memory."
cp "$package/test/importer/long_record.stet" src
printf 'import ./long_record\n\nfn main() { long_record.write() }\n' > src/main.stet
stet build -o write_long_record > /dev/null
use_example 2
stet build -o second > /dev/null
./write_long_record
truncate -s 300000000 orders.log
/usr/bin/time -f %M -o kilobytes ./second > printed 2> errors
test "$(cat kilobytes)" -lt 31250
echo '0: one' | cmp - printed
test ! -s errors
test "$(wc -c < orders.log)" -eq 54
