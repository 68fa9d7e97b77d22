#!/bin/sh
# Builds the library for C, and tests it through the C programs. It runs in the package's folder.
set -eu

mkdir -p tmp
work=$(mktemp -d tmp/hosts.XXXXXX)
trap 'rm -rf "$work"' EXIT

stet build --lib c tires.stet -o "$work/c"

# The sanitizers also catch a result that's leaked or freed twice.
compile() {
  cc -O1 -Wall -Wextra -Werror -fsanitize=address,undefined -fno-sanitize-recover=all \
    -iquote "$work/c" "hosts/c/$1.c" "$work/c/tires_rt.c" "$work/c/libtires.a" -pthread -o "$work/$1"
}

compile every_label
"$work/every_label"

compile stock

# Types standard input into the stock program, with any flag that's given. It uses the sample table
# and tubes, unless a test sets `sizes` or `tubes` for the call. Some shells keep such a setting
# afterward, so a test makes it in a pipeline or in parentheses.
sizes=examples/sizes.csv
tubes=examples/tubes.txt
stock() { "$work/stock" "$@" "$sizes" "$tubes" > "$work/answers"; }

expect_line() { grep -qx "$1" "$work/answers"; }
expect_count() { test "$(grep -o "$2" "$work/answers" | wc -l)" -eq "$1"; }

# Runs a command that has to exit with the given status, and keeps what it says on standard error.
expect_exit() {
  expected=$1
  shift
  status=0
  "$@" < /dev/null 2> "$work/error" || status=$?
  test "$status" = "$expected"
}

repeat() { yes "$2" | head -n "$1"; }
on_one_line() { tr '\n' ' '; }

# In a session, a line that begins with ">" is typed, and the others are the answers.
replay() {
  session=$1
  shift
  sed -n 's/^> *//p' "$session" | stock "$@"
  grep -v '^>' "$session" | diff -u - "$work/answers"
}

replay hosts/c/session.txt
replay hosts/c/sidewall_session.txt --sidewall

# A tube that can't be read is shown with its line.
printf '700x28C\nthe blue box' > "$work/tubes.txt"
echo 28-622 | tubes=$work/tubes.txt stock
expect_line '  unreadable tube 2: the blue box'

# A byte order mark makes the first tube unreadable.
printf '\357\273\277700x28C\n700x28C\n' > "$work/tubes.txt"
echo 700x28C | tubes=$work/tubes.txt stock
expect_line '  suitable tube 2: 700x28C'
expect_count 1 '^  unreadable tube 1: '

# With no arguments, the program says how to run it.
expect_exit 2 "$work/stock"
echo 'usage: stock [--sidewall] SIZES.csv TUBES.txt' | diff -u - "$work/error"

# A table that isn't there is named.
(sizes=$work/missing.csv expect_exit 1 stock)
grep -qF "$work/missing.csv: " "$work/error"

# A bad table stops the program, which says where the fault is.
printf 'size,markings\n37-590,650A\n' > "$work/bad.csv"
(sizes=$work/bad.csv expect_exit 1 stock)
echo "$work/bad.csv:2: \"650A\" isn't a full inch or French marking" | diff -u - "$work/error"

# Far more than a workshop has: 100,000 markings on one line, and as many tubes.
repeat 100000 '700x28C' > "$work/tubes.txt"
repeat 100000 '700x28C' | on_one_line | tubes=$work/tubes.txt stock
expect_count 100000 '^  suitable tube'

# One sidewall with 100,000 each of words, markings, codes and pressures.
repeat 100000 'Kenda 26 x 1 3/8 EA3 55 psi' | on_one_line | stock --sidewall
expect_line '  label: ETRTO 37-590'
expect_count 100000 'Kenda; 55 psi'

# Two sidewalls with 100,000 letters that each depend on the marking before them.
repeat 100000 '700x28 B/W' | on_one_line | stock --sidewall
echo '"700x28 B/W" isn'\''t a tire marking.' | diff -u - "$work/answers"
{ echo Kenda; repeat 100000 '700 CX 28'; } | on_one_line | stock --sidewall
expect_line '  label: ETRTO 28-622'

# A table with 100,000 codes to look for.
{
  printf 'size,markings,codes\n37-597,26 x 1 3/8,\n'
  seq -f '37-590,26 x 1 3/8,K%05g' 0 99999
} > "$work/codes.csv"
echo '26 x 1 3/8' | sizes=$work/codes.csv stock --sidewall
expect_count 100000 ' (590)'

# A table with 100,000 names that are all as close, under two sizes.
{
  echo 'size,markings'
  repeat 50000 '52-559,26 x 1.95'
  repeat 50000 '47-559,26 x 1.85'
} > "$work/names.csv"
echo '26 x 1.90' | sizes=$work/names.csv stock
expect_line '  closest sizes: 52-559 or 47-559'

# One tube with 100,000 diameters and as many widths.
{
  repeat 100000 '26/'
  echo '26 x 1.5'
  repeat 100000 '/1.75'
} | tr -d '\n' > "$work/tubes.txt"
echo 47-559 | tubes=$work/tubes.txt stock
expect_count 1 '^  suitable tube 1: '

# One tube with 100,000 decimal commas in one range, and as many again in markings of their own.
{
  echo '26 x 2.1/2'
  repeat 100000 ',1/2'
  echo ',125'
  repeat 100000 ' 26 x 1 1/2,26/29 x 3/4,8'
} | tr -d '\n' > "$work/tubes.txt"
echo 54-559 | tubes=$work/tubes.txt stock
expect_count 1 '^  suitable tube 1: '
