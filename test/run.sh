#!/bin/sh
# Tests the output and exit codes of the built program, $PROGRAM. It runs in an empty folder.
set -eu

# Runs a command, saves what it prints in the files out and err, and checks its exit code.
expect_exit() {
  expected_code=$1
  shift
  code=0
  "$@" > out 2> err || code=$?
  if [ "$code" != "$expected_code" ]; then
    echo "$*: expected exit code $expected_code, but got $code: $(cat err)"
    exit 1
  fi
}

expect_text() {
  grep -qF -- "$2" "$1" || { echo "expected '$2' in $1, but got: $(cat "$1")"; exit 1; }
}

cat > site.json <<'END'
{
  "materials": {"timber": 12.6},
  "walls": [{"name": "Front", "left": [0, 0], "right": [20, 0], "facing": "south", "height": 4,
             "material": "timber"}],
  "stacks": [{"name": "Pallets", "corners": [[2, -2], [6, -2], [6, -6], [2, -6]],
              "flame_height": 4, "power": 100}]
}
END
expect_exit 1 "$PROGRAM" site.json
expect_text out '55.4 kW/m²  limit 12.6  at 4 m along, 2 m up'

# A link stays a link, and a pipe gets the same drawing as a file.
expect_exit 1 "$PROGRAM" site.json --svg plain.svg
ln -s target.svg link.svg
expect_exit 1 "$PROGRAM" site.json --svg link.svg
test -L link.svg
cmp target.svg plain.svg
mv out report
"$PROGRAM" site.json --svg /dev/stdout | cat > both
cat plain.svg report | cmp - both
expect_exit 1 "$PROGRAM" site.json --svg /dev/fd/3 3> third
cmp third plain.svg

# The site file is never drawn over, even if it comes by standard input.
cp site.json kept.json
expect_exit 2 "$PROGRAM" - --svg site.json < site.json
expect_text err 'would overwrite the site file'
cmp site.json kept.json
expect_exit 1 "$PROGRAM" - --svg plain.svg < site.json
cmp out report

expect_exit 2 "$PROGRAM" missing
expect_text err 'no such file or folder'

expect_exit 0 "$PROGRAM" --help
expect_text out usage
