#!/bin/sh
# --out never replaces the input, however that's named. The simulated machine has no `< FILE`.
set -e
echo "1 2 1 2" > art
cp art original
ln art hard
ln -s art soft

refused() {
  code=0
  "$PROGRAM" "$@" < art 2> message || code=$?
  [ "$code" = 2 ] && grep -q "$complaint the input file" message && cmp art original || {
    echo "not refused: $*"
    exit 1
  }
}

complaint=names
for out in art hard soft; do
  for input in art -; do
    refused recover "$input" -o "$out"
    refused build "$input" -c 8 -o "$out"
  done
done

# Nor does a screen, even by a link from another folder.
complaint="would replace"
mkdir job
ln art hard-2
ln -s ../art job/soft-2
for out in hard job/soft; do
  for input in art -; do
    refused build "$input" -c 8 -o "$out" --screens
  done
done

# Nor is an input cleared for having a draft's name, even if it's read by another.
for draft in .fabric-saving~0 .x.txt.ab8af240ffd029a1.saving~; do
  cp art "$draft"
  ln -sf "$draft" link
  for input in "$draft" link -; do
    code=0
    options=$([ "$draft" != .fabric-saving~0 ] || echo --screens)
    "$PROGRAM" build "$input" -c 8 -o x.txt $options < link 2> message || code=$?
    [ "$code" = 2 ] && grep -q "the name of a hidden draft" message && cmp "$draft" art || {
      echo "not refused: $draft, as $input"
      exit 1
    }
  done
done

# It makes no difference if the shell has read the headings, or opened the file both ways.
printf 'a,b,c,d\n1,2,1,2\n1,2,1,2\n' > art.csv
cp art.csv original.csv
code=0
{ read names; "$PROGRAM" recover - -o art.csv || code=$?; } < art.csv
cmp art.csv original.csv
[ "$code" = 2 ]
for options in "-o art" "-o hard --screens"; do
  code=0
  "$PROGRAM" build - -c 8 $options <> art || code=$?
  cmp art original
  [ "$code" = 2 ]
done

# Any other file can still be replaced.
"$PROGRAM" build - -c 8 -o original < art
[ "$(cat original)" = "1 2 1 2 1 2 1 2" ]
