#!/bin/sh
# A program that uses the package as README.md shows can be released. Its release proves some of the
# package's claims again, for just the code that it calls, and without proofs/found/. So the
# package's own proofs can pass while a caller's don't, and this releases real callers to find out.
set -eu

package=$PWD
folder=$(mktemp -d)
trap 'rm -rf "$folder"' EXIT

# Prints README.md's code block of the kind $1 that has the number $2, from 1.
block() {
  awk -v fence="\`\`\`$1" -v wanted="$2" '
    /^```/ { is_inside = $0 == fence && ++count == wanted; next }
    is_inside
  ' "$package/README.md"
}

# Runs a command, and only shows what it said if it fails.
quietly() {
  "$@" > "$folder/said" 2>&1 && return
  echo "In the caller $caller, this failed: $*"
  cat "$folder/said"
  exit 1
}

# Makes a project called $1 that adds the package, and moves into it.
new_caller() {
  caller=$1
  quietly stet new "$folder/$caller" tool empty
  cd "$folder/$caller"
  quietly stet add "$package" radio/bandwindow
}

# Releases the project, whose program has to print what's in the file "expected".
releases() {
  quietly stet release
  out/main > printed
  quietly diff expected printed
  echo "released $caller"
}

new_caller example_1
block stet 1 > src/main.stet
block text 1 > expected
releases
