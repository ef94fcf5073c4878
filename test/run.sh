#!/bin/sh
# Runs the built program, $PROGRAM, on files that are written out byte by byte.
set -eu

# Takes the expected exit code, the expected output, and then the arguments.
expect() {
  expected_code=$1
  expected_output=$2
  shift 2
  code=0
  output=$("$PROGRAM" "$@") || code=$?
  if [ "$code" != "$expected_code" ] || [ "$output" != "$expected_output" ]; then
    echo "$*: expected $expected_code and '$expected_output', but got $code and '$output'"
    exit 1
  fi
}

# 3 °C/min to 2012 °F for 20 min, 300 rpm, 0.5 % deflocculant and 2 % binder.
{
  printf 'PMRX\001\000\001\000\001\000'
  printf '\005\000\102\002\334\147\003\000\115\011\260\134'
  printf '\012\000\070\012\000\100\012\000\000\012\000\000'
  printf '\140\217\271\366'
} > good
expect 0 'good: ok' good

echo 'ramp=3' > notes
expect 2 'notes: unreadable: not a panel export file' notes

mkdir empty
expect 2 'empty: unreadable: the folder has no files' empty

mkdir -p hollow/2019
expect 2 'hollow: unreadable: the folder has no files' hollow

# Names that aren't UTF-8, such as "Gläser" and "Glöser" in Latin-1, can be told apart.
mkdir latin
cp good "$(printf 'latin/Gl\344ser')"
cp notes "$(printf 'latin/Gl\366ser')"
expect 2 'latin/Gl\x{e4}ser: ok
latin/Gl\x{f6}ser: unreadable: not a panel export file' latin

# A report that's lost mustn't look like a pass.
if [ -w /dev/full ]; then
  for argument in good notes --rules; do
    code=0
    "$PROGRAM" "$argument" > /dev/full 2> errors || code=$?
    if [ "$code" != 3 ] || ! grep -q '^recipe-check: the output is incomplete: ' errors; then
      echo "$argument on a full disk: expected 3, but got $code and '$(cat errors)'"
      exit 1
    fi
  done
fi

# Nothing in a folder can hang the run, lead it elsewhere, forge a line or fill the memory.
mkdir odd
cp good "odd/a
b"
cp good "$(printf 'odd/c\377')"
truncate -s 1G odd/huge
ln -s ../good odd/link
ln -s . odd/loop
mkfifo odd/pipe
expect 2 "odd/a\\x0ab: ok
odd/c\\x{ff}: ok
odd/huge: unreadable: it's too large
odd/link: unreadable: it's a symbolic link, which isn't followed
odd/loop: unreadable: it's a symbolic link, which isn't followed
odd/pipe: unreadable: it's a pipe, a socket or a device that can't be used here" odd
