#!/bin/sh
# --out never replaces the input, however that's named. The simulated machine has no `< FILE`.
set -e
echo "1 2 1 2" > art
cp art original
ln art hard
ln -s art soft

refused() {
  code=0
  "$PROGRAM" "$@" < art 2> message || code=$?
  [ "$code" = 2 ] && grep -q "$complaint the input file" message && cmp art original || {
    echo "not refused: $*"
    exit 1
  }
}

complaint=names
for out in art hard soft; do
  for input in art -; do
    refused recover "$input" -o "$out"
    refused build "$input" -c 8 -o "$out"
  done
done

# Nor does a screen, even by a link from another folder.
complaint="would replace"
mkdir job
ln art hard-2
ln -s ../art job/soft-2
for out in hard job/soft; do
  for input in art -; do
    refused build "$input" -c 8 -o "$out" --screens
  done
done

# Nor is an input cleared for having a draft's name, even if it's read by another.
for draft in .fabric-saving~0 .x.txt.ab8af240ffd029a1.saving~; do
  cp art "$draft"
  ln -sf "$draft" link
  for input in "$draft" link -; do
    code=0
    options=$([ "$draft" != .fabric-saving~0 ] || echo --screens)
    "$PROGRAM" build "$input" -c 8 -o x.txt $options < link 2> message || code=$?
    [ "$code" = 2 ] && grep -q "the name of a hidden draft" message && cmp "$draft" art || {
      echo "not refused: $draft, as $input"
      exit 1
    }
  done
done

# Any other file can still be replaced.
"$PROGRAM" build - -c 8 -o original < art
[ "$(cat original)" = "1 2 1 2 1 2 1 2" ]
