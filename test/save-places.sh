#!/bin/sh
# Saves to the links, pipes and streams that a fake disk doesn't have. Looking ahead at one mustn't
# refuse it, empty it, or end its reader's input.
set -eu

breed() { timeout 60 "$PROGRAM" breed 7 -g 2 -t 5 "$@"; }

breed -s expected.json > shown
echo earlier > earlier

mkdir planes
ln -s planes/new.json link
for state in missing present; do
  breed -s link > /dev/null
  [ -L link ] && cmp expected.json planes/new.json || { echo "a $state target wasn't saved"; exit 1; }
done

mkfifo pipe
ln -s pipe pipe-link
for path in pipe pipe-link; do
  timeout 60 cat pipe > piped &
  breed -s "$path" > /dev/null
  wait $!
  cmp expected.json piped
done

# Breeding doesn't wait for the pipe's reader.
breed -s pipe | { grep -q '^It flew' && timeout 60 cat pipe > piped; }
cmp expected.json piped

ln -s /dev/stdout stdout-link
for path in /dev/stdout /dev/fd/1 stdout-link; do
  breed -s "$path" | cat > piped
  cat shown expected.json | cmp - piped
  cp earlier log
  breed -s "$path" >> log 2> errors
  cat earlier shown expected.json | cmp - log
  [ "$(grep -cv '^Bred by' errors)" = 0 ]
done

cp earlier log
breed -s /dev/stderr > /dev/null 2>> log
grep -v '^Bred by' log > logged
cat earlier expected.json | cmp - logged

breed -s /dev/fd/3 > /dev/null 3> third
cmp expected.json third
breed -s /dev/null | cmp shown -

# While a run is breeding, its folder is as it was.
mkdir kept
cp earlier kept/old.json
for name in old.json new.json; do
  timeout 60 "$PROGRAM" breed 7 -g 4294967295 -t 5 -s "kept/$name" > pipe &
  { read -r heading && kill $!; } < pipe
  wait $! || true
  [ "$(ls -A kept)" = old.json ]
  cmp earlier kept/old.json
done
