#!/bin/sh
# A search or a plan never changes the caller's table, because a lookup that could isn't compiled.
# No test in Stet can show that, so this checks small programs that differ only in their lookup. The
# ones that only read have to pass, and each of the others has to be refused for its own reason.
set -eu

mkdir -p tmp
folder=$(mktemp -d tmp/lookup_XXXXXX)
trap 'rm -rf "$folder"' EXIT

# Checks a program that makes $call with a lookup whose body is $1, and leaves what stet said in the
# file "said".
check() {
  cat > "$folder/main.stet" <<END
import bandwindow { Indices, Place, RadioPath }
import io
import time { Date }

port Bulletins {
  peek(date: Date) readonly -> Indices?
  consume(date: Date) -> Indices?
}

type Inbox { unread: Map<Date, Indices> }

Inbox is Bulletins {
  fn peek(self, date: Date) -> Indices? { @unread.get(date) }
  fn consume(edit self, date: Date) -> Indices? { @unread.swap_remove(date) }
}

fn main() {
  here = Place { latitude: 51.507, longitude: -0.128 }
  today = Date { year: 2027, month: 1, day: 7 }
  var solar = Map<Date, Indices>()
  solar[today] = Indices { solar_flux: 150, a_index: 5 }
  io.save("solar.txt", "{today}")

  with Bulletins = Inbox { unread: solar } {
    _ = bandwindow.$call, date => {
      $1
    })
  }
}
END
  stet check "$folder/main.stet" > "$folder/said" 2>&1
}

wrong() {
  echo "In ${call%%(*}: $1"
  cat "$folder/said"
  exit 1
}

accepts() {
  check "$1" || wrong "This lookup only reads, but was refused: $1"
}

refuses() {
  if check "$2"; then wrong "This lookup changes its table, but was accepted: $2"; fi
  grep -q "error: $1:" "$folder/said" || wrong "This lookup wasn't refused as $1: $2"
}

search='search(RadioPath(here, here), today, today, bandwindow.hf_bands'
operator='bandwindow.Operator { offset: 0, free: [] }'
request='bandwindow.Request { length: 1, gap: 0, wanted: 1 }'
plan="plan([RadioPath(here, here)], today, today, [], [$operator, $operator], $request"

for call in "$search" "$plan"; do
  accepts 'solar.get(date)'
  refuses capture-edited 'solar.swap_remove(date)'

  accepts 'Bulletins.peek(date)'
  refuses effect-not-allowed 'Bulletins.consume(date)'

  accepts '_ = io.read("solar.txt"); solar.get(date)'
  refuses effect-not-allowed 'io.save("solar.txt", ""); solar.get(date)'
done
