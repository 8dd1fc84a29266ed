#!/bin/sh
# Runs the built program, $PROGRAM, with its files clashing in each way. No run may succeed and
# lose the study or an output.
set -eu

cat > original <<END
floor 4
layer 0 5
station A 0 0
grid east 0
grid north 0
grid depth 5
END

# The study is in `study`, and the table goes to `table`.
run() {
  rm -f study map picks table
  cp original study
  code=0
  "$PROGRAM" study --strength 0 "$@" > table || code=$?
  cmp original study
}

expect_refusal() {
  run "$@"
  test "$code" -eq 2 || { echo "$* exited with $code"; exit 1; }
}

expect_table() {
  run "$@"
  test "$code" -eq 0 || { echo "$* exited with $code"; exit 1; }
  grep -aq '^1,0.000,0.000,5.000,1,too few stations' table
}

for file in study map table; do
  ln -s "$file" "link-to-$file"
  for name in "$file" "./$file" "$PWD/$file" "link-to-$file"; do
    expect_refusal --map map --picks "$name"
    if test "$file" != map; then expect_refusal --map "$name"; fi
  done
done

# Outputs can share a stream or a device, since writing to one replaces nothing.
expect_table --map map --picks picks
expect_table --map /dev/null --picks /dev/stdout
grep -q '^1,A,1000$' table
"$PROGRAM" study --strength 0 --map /dev/null > /dev/null
"$PROGRAM" study --strength 0 --map map --picks /dev/stdout | cmp - table
