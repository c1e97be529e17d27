#!/bin/sh
# Releases README.md's plan, and one with fixed indices. They're apart from the searches so that
# each script takes under a minute.
. test/release_helpers.sh

use_quick_copy
releases_example 3
releases_plan_of_fixed_indices
