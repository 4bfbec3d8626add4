#!/bin/sh
# Sound input exits with 3, whatever keeps its output from being written.
set -e
echo "1 2 1 2" > art
mkdir folder
ln -s loop loop

for out in folder missing/cloth art/cloth loop loop/cloth "$(printf '%0300d' 0)"; do
  for command in "recover art" "recover -" "build art -c 8" "build - -c 8"; do
    code=0
    "$PROGRAM" $command -o "$out" < art 2> message || code=$?
    [ "$code" = 3 ] || {
      echo "exit $code: $command -o $out"
      exit 1
    }
  done
done
