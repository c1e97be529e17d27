#!/bin/sh
# Releases every kind of caller, which takes about five minutes with nothing cached. The gate only
# runs the quick ones, so run this from the project's top after any change to a claim or a proof.
. test/release_helpers.sh

# Each of README.md's programs, however many it has.
examples=$(grep -c '^```stet$' "$package/README.md")
for n in $(seq "$examples"); do releases_example "$n"; done

# One program that does the work of them all.
new_caller all_examples
for n in $(seq "$examples"); do
  block stet "$n" | sed 's/^fn main/pub fn run/' > "src/example_$n.stet"
  block text "$n" >> expected
  echo "import ./example_$n" >> imports
  echo "  example_$n.run()" >> calls
done
{ cat imports; printf '\nfn main() {\n'; cat calls; echo '}'; } > src/main.stet
releases

releases_search_of_no_bands
releases_plan_of_fixed_indices

# The proofs are made again for each lookup, so these have one that reads files and can fail.
releases_call search_files \
  'bandwindow.search(path, today, today, bandwindow.hf_bands, from_file).size' 10
releases_call plan_files \
  'bandwindow.plan([path], today, today, [], [idle, idle], request, from_file).missing.size' 0
