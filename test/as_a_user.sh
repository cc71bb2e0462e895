#!/bin/sh
# Adds the package to a new program, which is README.md's example. That program shouldn't be warned
# of anything, should pass its own proofs, and should print what README.md says.
set -eu

package=$(pwd)
user=$(mktemp -d)
trap 'rm -rf "$user"' EXIT
cd "$user"

block() { sed -n "/^\`\`\`$1\$/,/^\`\`\`\$/p" "$package/README.md" | grep -v '^```'; }

{
  stet new . tool empty
  stet add "$package" local/denoise
  block stet > src/main.stet
  stet prove
} > report 2>&1 || { cat report; exit 1; }

if grep -E 'warning|unproved guard|may not terminate|of `panic`' report; then exit 1; fi

stet run src/main.stet > printed
block text | diff - printed
