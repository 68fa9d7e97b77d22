#!/bin/sh
# Builds the library for C, and tests it through the C programs. It runs in the package's folder.
set -eu

mkdir -p tmp
work=$(mktemp -d tmp/hosts.XXXXXX)
trap 'rm -rf "$work"' EXIT

stet build --lib c tires.stet -o "$work/c"

# The sanitizers also catch a result that's leaked or freed twice.
compile() {
  cc -O1 -Wall -Wextra -Werror -fsanitize=address,undefined -fno-sanitize-recover=all \
    -iquote "$work/c" "hosts/c/$1.c" "$work/c/tires_rt.c" "$work/c/libtires.a" -pthread -o "$work/$1"
}

compile every_label
"$work/every_label"

compile stock

# In a session, a line that begins with ">" is typed, and the others are the answers.
replay() {
  session=$1
  shift
  sed -n 's/^> *//p' "$session" > "$work/typed"
  "$work/stock" "$@" examples/sizes.csv examples/tubes.txt < "$work/typed" > "$work/answers"
  grep -v '^>' "$session" | diff -u - "$work/answers"
}

replay hosts/c/session.txt
replay hosts/c/sidewall_session.txt --sidewall

# A tube that can't be read is shown with its line.
printf '700x28C\nthe blue box' > "$work/tubes.txt"
echo 28-622 | "$work/stock" examples/sizes.csv "$work/tubes.txt" > "$work/answers"
grep -qx '  unreadable tube 2: the blue box' "$work/answers"

# A bad table stops the program, which says where the fault is.
printf 'size,markings\n37-590,650A\n' > "$work/bad.csv"
status=0
"$work/stock" "$work/bad.csv" examples/tubes.txt < /dev/null 2> "$work/error" || status=$?
test "$status" = 1
echo "$work/bad.csv:2: \"650A\" isn't a full inch or French marking" | diff -u - "$work/error"

# Far more than a workshop has: 100,000 markings on one line, and as many tubes.
yes '700x28C' | head -n 100000 > "$work/tubes.txt"
tr '\n' ' ' < "$work/tubes.txt" > "$work/typed"
"$work/stock" examples/sizes.csv "$work/tubes.txt" < "$work/typed" > "$work/answers"
test "$(grep -c '^  suitable tube' "$work/answers")" = 100000

# One sidewall with 100,000 each of words, markings, codes and pressures.
yes 'Kenda 26 x 1 3/8 EA3 55 psi' | head -n 100000 | tr '\n' ' ' > "$work/typed"
"$work/stock" --sidewall examples/sizes.csv examples/tubes.txt < "$work/typed" > "$work/answers"
grep -qx '  label: ETRTO 37-590' "$work/answers"
test "$(grep -o 'Kenda; 55 psi' "$work/answers" | wc -l)" -eq 100000

# Two sidewalls with 100,000 letters that each depend on the marking before them.
yes '700x28 B/W' | head -n 100000 | tr '\n' ' ' > "$work/typed"
"$work/stock" --sidewall examples/sizes.csv examples/tubes.txt < "$work/typed" > "$work/answers"
echo '"700x28 B/W" isn'\''t a tire marking.' | diff -u - "$work/answers"
{ echo Kenda; yes '700 CX 28' | head -n 100000; } | tr '\n' ' ' > "$work/typed"
"$work/stock" --sidewall examples/sizes.csv examples/tubes.txt < "$work/typed" > "$work/answers"
grep -qx '  label: ETRTO 28-622' "$work/answers"

# A table with 100,000 codes to look for.
{
  printf 'size,markings,codes\n37-597,26 x 1 3/8,\n'
  seq -f '37-590,26 x 1 3/8,K%05g' 0 99999
} > "$work/codes.csv"
echo '26 x 1 3/8' | "$work/stock" --sidewall "$work/codes.csv" examples/tubes.txt > "$work/answers"
test "$(grep -o ' (590)' "$work/answers" | wc -l)" -eq 100000

# A table with 100,000 names that are all as close, under two sizes.
{
  echo 'size,markings'
  yes '52-559,26 x 1.95' | head -n 50000
  yes '47-559,26 x 1.85' | head -n 50000
} > "$work/names.csv"
echo '26 x 1.90' | "$work/stock" "$work/names.csv" examples/tubes.txt > "$work/answers"
grep -qx '  closest sizes: 52-559 or 47-559' "$work/answers"

# One tube with 100,000 diameters and as many widths.
{
  yes '26/' | head -n 100000
  echo '26 x 1.5'
  yes '/1.75' | head -n 100000
} | tr -d '\n' > "$work/tubes.txt"
echo 47-559 | "$work/stock" examples/sizes.csv "$work/tubes.txt" > "$work/answers"
grep -q '^  suitable tube 1: ' "$work/answers"

# One tube with 100,000 decimal commas in one range, and as many again in markings of their own.
{
  echo '26 x 2.1/2'
  yes ',1/2' | head -n 100000
  echo ',125'
  yes ' 26 x 1 1/2,26/29 x 3/4,8' | head -n 100000
} | tr -d '\n' > "$work/tubes.txt"
echo 54-559 | "$work/stock" examples/sizes.csv "$work/tubes.txt" > "$work/answers"
grep -q '^  suitable tube 1: ' "$work/answers"
