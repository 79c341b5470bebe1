#!/bin/sh
# Runs README.md's examples. Only the name that they import is changed, to the one that's used
# inside this package, since `stet add` would prove it all again.
set -eu

mkdir -p tmp
example=tmp/readme_example.stet
trap 'rm -f $example' EXIT

# Runs the example under the heading $1, and checks that it prints $2.
expect_example() {
  awk -v heading="## $1" '
    /^## / { is_in_section = ($0 == heading) }
    /^```/ { is_in_code = ($0 == "```stet"); next }
    is_in_section && is_in_code
  ' README.md | sed 's|^import local/turns|import turns|' >$example
  [ -s $example ] || { echo "README.md has no example under \"$1\""; exit 1; }

  printed=$(stet run $example)
  [ "$printed" = "$2" ] || { echo "the example under \"$1\" printed: $printed"; exit 1; }
}

expect_example "Use it" "54s settling"

# The second turn is at the server's time, even beyond the range, and the third is as usual.
expect_example "Putting off a turn" "[0s, 70s, 130s]
[0s, 100s, 160s]"
