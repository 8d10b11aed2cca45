#!/bin/sh
# Runs the demo on real logs, mostly one of 170 MB with two million short records and one of 128 MiB.
set -e

work=$(mktemp -d)
trap 'rm -rf "$work"' EXIT
stet build demo/main.stet -o "$work/demo" > /dev/null
cd "$work"

echo "All records read back."
{ seq 1 1000000; head -c 134217728 /dev/zero | tr '\0' x; echo; seq 1000001 2000000; } > lines
./demo append log < lines
./demo read log | cmp - lines

echo "All records read backward."
./demo last log --count 3000000 | tac | cmp - lines

echo "Adjacent ranges have each record once, though some lie inside the long one."
start=0
for end in 1 32768 5000001 20000000 90000000 160000003 $(wc -c < log); do
  ./demo read log --start "$start" --end "$end"
  start=$end
done | cmp - lines

echo "A ruined block in the long record loses only that record."
yes ruin | head -c 32768 | dd of=log bs=32768 seek=2000 conv=notrunc status=none
./demo read log > found 2> errors
seq 1 2000000 | cmp - found
test "$(wc -l < errors)" -eq 1
grep -q 'bad_header' errors
./demo last log --count 3000000 2> backward_errors | tac | cmp - found
cmp backward_errors errors

echo "A log that's cut inside the long record resumes after the record before it."
rm log
./demo append log < lines
truncate -s 100000000 log
echo resumed | ./demo append log 2> errors
grep -q 'unfinished write' errors
./demo read log > found 2> errors
{ seq 1 1000000; echo resumed; } | cmp - found
test ! -s errors

echo "Reading back from an unfinished write of 300 MB takes under 32 MB of memory."
rm log
{ echo one; head -c 400000000 /dev/zero | tr '\0' x; echo; } | ./demo append log
truncate -s 300000000 log
for option in --count=1 --count=10 --before=14 --before=15 --before=32768 --before=299999999; do
  /usr/bin/time -f %M -o kilobytes ./demo last log "$option" > found 2> errors
  test "$(cat kilobytes)" -lt 31250
  echo one | cmp - found
  test ! -s errors
done

echo "Removing an unfinished write of 300 MB takes under 32 MB of memory."
echo two | /usr/bin/time -f %M -o kilobytes ./demo append log 2> errors
test "$(cat kilobytes)" -lt 31250
echo 'removing an unfinished write at 14' | cmp - errors
test "$(./demo read log | tr '\n' ' ')" = 'one two '

echo "An append that runs out of room leaves none of its lines, so it can be tried again."
rm log
echo one | ./demo append log
cp log earlier
status=0
seq 1 1000000 | (ulimit -f 6000; ./demo append log 2> errors) || status=$?  # 3,072,000 bytes.
test "$status" -eq 1
cmp earlier log
seq 1 1000000 | ./demo append log
./demo read log > found
{ echo one; seq 1 1000000; } | cmp - found

echo "Undoing an append doesn't bring back the unfinished write that it had cut off."
rm log
printf 'one\ntwo\nthree\n' | ./demo append log
truncate -s 42 log
status=0
seq 1 1000000 | (ulimit -f 2000; ./demo append log 2> errors) || status=$?  # 1,024,000 bytes.
test "$status" -eq 1
test "$(wc -c < log)" -eq 28
./demo read log > found 2> errors
printf 'one\ntwo\n' | cmp - found
test ! -s errors

echo "Any bytes read back, and 100 MB of them are appended in under 32 MB of memory."
rm log
{ head -c 100000000 /dev/urandom; echo; } > bytes
/usr/bin/time -f %M -o kilobytes ./demo append log < bytes
test "$(cat kilobytes)" -lt 31250
./demo read log | cmp - bytes

echo "A large file that isn't a log is refused, and stays as it was."
cp lines notes
for command in append read last; do
  status=0
  echo added | ./demo "$command" notes > found 2> errors || status=$?
  test "$status" -eq 1
  test ! -s found
  if [ "$command" = append ]; then
    test "$(wc -l < errors)" -eq 1
  else
    grep -q "skipped bytes 0..$(($(wc -c < lines))) (bad_header)" errors
  fi
  grep -q 'no header checks out' errors
  cmp notes lines
done

echo "Writers that run at the same time take turns."
rm log
for writer in 0 1 2 3; do
  seq $((writer * 50000 + 1)) $((writer * 50000 + 50000)) | ./demo append log &
done
wait
./demo read log | sort -n > found
seq 1 200000 | cmp - found

echo "Writers that finish their blocks take turns, and each leaves the earlier blocks as they were."
./demo append log --finish-block < /dev/null
cp log finished
for writer in 4 5 6 7; do
  seq $((writer * 50000 + 1)) $((writer * 50000 + 50000)) | ./demo append log --finish-block &
done
wait
test $(($(wc -c < log) % 32768)) -eq 0
cmp -n "$(wc -c < finished)" finished log
./demo read log 2> errors | sort -n > found
seq 1 400000 | cmp - found
test ! -s errors

echo "A block can be finished after the long record, which ends partway through one."
rm log
head -n 1000001 lines | ./demo append log --finish-block
test $(($(wc -c < log) % 32768)) -eq 0
tail -n 1000000 lines | ./demo append log 2> errors
./demo read log 2>> errors | cmp - lines
./demo last log --count 3000000 2>> errors | tac | cmp - lines
test ! -s errors
