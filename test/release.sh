#!/bin/sh
# A user's release proves some of the package's claims again, without its saved proofs, and which ones
# depends on the program. So the package's own proofs don't show that its users can release.
set -eu
package=$PWD
work=$(mktemp -d)
trap 'rm -rf "$work"' EXIT

quietly() { "$@" > "$work/log" 2>&1 < /dev/null || { cat "$work/log"; return 1; }; }

# Releases the program on standard input.
release() {
  cat > src/main.stet
  quietly stet release || { echo "$1 can't be released"; exit 1; }
}

quietly stet new "$work/user" tool empty
cd "$work/user"
quietly stet add "$package" mine/terrain

for number in $(seq "$(grep -c '^```stet' "$package/README.md")"); do
  awk -v wanted="$number" '/^```/ { inside = /stet/ && ++seen == wanted; next } inside' \
    "$package/README.md" | release "README.md's example $number"
done
