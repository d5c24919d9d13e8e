#!/bin/sh
# Plays the built program, $PROGRAM, in an empty folder.
set -eu

# Wins the largest puzzle through a pipe. Each answer is read before the next line is typed, so this
# also shows that no output is held back.
mkfifo typed shown
timeout 60 "$PROGRAM" --beasts 6 --seed 4294967295 < typed > shown &
exec 3> typed 4< shown
for bone in $(seq 48); do echo "detach $bone alone" >&3; done
echo peek >&3
peek=
while read -r line <&4; do
  echo "$line" >> transcript
  case "$line" in "An old photograph"*) peek=$line ;; *) [ -z "$peek" ] || peek="$peek $line" ;; esac
  case "$peek" in
    *").")
      echo "$peek" | sed 's/.* \([0-9]*\) in the .*(\(.\))\./attach \1 to \2/' >&3
      peek=
      peeks=$((${peeks:-0} + 1))
      [ "$peeks" = 48 ] || echo peek >&3
      ;;
  esac
done
wait $!

# Half of the 48 bones came loose with their holders, so detaching those wasn't a move.
grep -q 'You restored the hall in 72 moves' transcript

# A very long line, bytes that aren't text, and a long game are all answered.
{
  head -c 5000000 /dev/zero | tr '\0' 9
  printf '\nswap \377\376 \033[2J\n'
  yes 'swap 1 2' | head -n 10000
  echo quit
} | "$PROGRAM" --beasts 6 --seed 1 > out
grep -q "That isn't a command" out
grep -q 'Name a bone by its number, from 1 to 48' out
grep -q 'The museum opens as it is' out

# A failed read, a full disk and a closed pipe each have their own exit code.
code=0; "$PROGRAM" < . > out 2> error || code=$?
[ "$code" = 2 ]
grep -q 'standard input' error
code=0; "$PROGRAM" < /dev/null > /dev/full 2> error || code=$?
[ "$code" = 101 ]
yes look | { timeout 20 "$PROGRAM" || echo $? > code; } | head -n 1 > out
[ "$(cat code)" = 141 ]

# The largest puzzles are made promptly, and fit in 80 columns. Some of these once took minutes.
for seed in $(seq 580 620); do
  printf 'help\nmeasure spine\ndetach 1\ndetach 7\n' | timeout 20 "$PROGRAM" --beasts 6 --seed "$seed" > out
  if sed 's/─/-/g; s/├/-/g; s/└/-/g; s/│/-/g; s/✓/-/g; s/✗/-/g' out | grep '.\{81\}'; then exit 1; fi
done

# With six beasts, every reason and hint comes promptly and fits too. Seed 227 takes 15 trials.
for seed in 5 227 1621; do
  {
    for bone in $(seq 48); do for letter in A B C D E F; do echo "why $bone $letter"; done; done
    printf 'hint all\nsheet\n'
    yes hint | head -n 240
  } | timeout 60 "$PROGRAM" --beasts 6 --seed "$seed" > out
  grep -q 'Nothing more can be ruled out' out
  if sed '1,/^Skeletons:/d' out | grep '.\{81\}'; then exit 1; fi
done

# With six beasts, a finished sheet is mounted and taken back thousands of times, promptly.
{
  yes 'hint all' | head -n 13
  yes "$(printf 'mount\nmount\nundo')" | head -n 6000
} | timeout 60 "$PROGRAM" --beasts 6 --seed 5 > out
[ "$(grep -c '^On the bench' out)" = 2000 ]
[ "$(grep -c "That wouldn't change anything" out)" = 2000 ]
