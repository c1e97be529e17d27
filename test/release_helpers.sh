# Helpers for the scripts that release callers, which read this file from the project's top. It has
# no #! line, so the gate doesn't run it by itself.
#
# A caller's release proves some of the package's claims again, for just the code that it calls, and
# without proofs/found/. So the package's own proofs can pass while a caller's don't, and only
# releasing real callers finds that out.
set -eu

package=$PWD
added=$package
folder=$(mktemp -d)
trap 'rm -rf "$folder"' EXIT

# `stet add` takes over a minute to check the package's `must` line, as the gate has just done. So
# the gate's callers add a copy without that line, which leaves them the same claims to prove.
use_quick_copy() {
  added=$folder/copy
  mkdir -p "$added/core" "$added/guarantees" "$added/proofs"
  for file in *.stet core/*.stet guarantees/*.stet proofs/*.stet; do
    sed '/^must /d' "$file" > "$added/$file"
  done
}

# Prints README.md's code block of the kind $1 that has the number $2, from 1.
block() {
  awk -v fence="\`\`\`$1" -v wanted="$2" '
    /^```/ { is_inside = $0 == fence && ++count == wanted; next }
    is_inside
  ' "$package/README.md"
}

# Runs a command, and only shows what it said if it fails.
quietly() {
  "$@" > "$folder/said" 2>&1 && return
  echo "In the caller $caller, this failed: $*"
  cat "$folder/said"
  exit 1
}

# Makes a project called $1 that adds the package, and moves into it.
new_caller() {
  caller=$1
  quietly stet new "$folder/$caller" tool empty
  cd "$folder/$caller"
  quietly stet add "$added" radio/bandwindow
}

# Releases the project, whose program has to print what's in the file "expected". A release searches
# longer than `stet prove` does, so that goes first, to catch a proof that only just passes.
releases() {
  quietly stet prove
  quietly stet release
  out/main > printed
  quietly diff expected printed
  echo "released $caller"
}

# Releases README.md's program with the number $1, which has to print what README.md says.
releases_example() {
  new_caller "example_$1"
  block stet "$1" > src/main.stet
  block text "$1" > expected
  releases
}

# Releases a program called $1, which prints the value of $2, and has to print $3.
releases_call() {
  new_caller "$1"
  cat > src/main.stet <<END
import radio/bandwindow { Indices, Operator, Place, RadioPath, Request, SolarFlux }
import io
import time { Date }

pub data Unreadable { date: Date }

pub fn from_file(date: Date) -> Indices? {
  text = io.read("flux/{date}") catch io.Error { reason: :missing, .. } { return none }
  flux = text.trim().to_int() else fail Unreadable { date }
  Indices { solar_flux: try SolarFlux.of(flux), a_index: 7 }
}

pub const idle = Operator { offset: 0, free: [] }
pub const request = Request { length: 30, gap: 0, wanted: 1 }

fn main() {
  here = Place { latitude: 51.507, longitude: -0.128 }
  path = RadioPath(here, here)
  today = Date { year: 2027, month: 1, day: 7 }
  answer = $2
  Console.print("{answer}")
}
END
  quietly stet needs src/main.stet --fix
  mkdir flux
  echo 150 > flux/2027-01-07
  echo "$3" > expected
  releases
}

releases_search_of_no_bands() {
  releases_call no_bands 'bandwindow.search(path, today, today, [], _ => none).size' 0
}

# A lookup that always has indices leads a caller's proofs another way than README.md's Map does.
releases_plan_of_fixed_indices() {
  lookup='_ => Indices { solar_flux: 150, a_index: 7 }'
  releases_call plan_fixed \
    "bandwindow.plan([path], today, today, [], [idle, idle], request, $lookup).missing.size" 0
}
