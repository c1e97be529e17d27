#!/bin/sh
# Releases README.md's search, and a search of no bands.
. test/release_helpers.sh

use_quick_copy
releases_example 1
releases_search_of_no_bands
