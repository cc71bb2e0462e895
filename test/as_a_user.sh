#!/bin/sh
# Adds the package to a new program, which runs README.md's examples. That program shouldn't be
# warned of anything, should pass its own proofs, and should print what README.md says.
set -eu

package=$(pwd)
user=$(mktemp -d)
trap 'rm -rf "$user"' EXIT
cd "$user"

block() { sed -n "/^\`\`\`$1\$/,/^\`\`\`\$/p" "$package/README.md" | grep -v '^```'; }

# Makes one program of the examples, since each program takes a long time to prove.
join_examples() {
  awk '
    /^import / && seen[$0]++ { next }
    /^fn main/ { sub("main", "example_" ++examples) }
    { print }
    END {
      print "fn main() {"
      for (n = 1; n <= examples; n++) print "  example_" n "()"
      print "}"
    }
  '
}

{
  stet new . tool empty
  stet add "$package" local/denoise
  block stet | join_examples > src/main.stet
  stet prove
} > report 2>&1 || { cat report; exit 1; }

if grep -E 'warning|unproved guard|may not terminate|of `panic`' report; then exit 1; fi

stet run src/main.stet > printed
block text | diff - printed
