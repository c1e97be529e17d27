#!/bin/sh
# Releases README.md's plan. It's apart from the searches so that each script takes under a minute.
. test/release_helpers.sh

use_quick_copy
releases_example 3
