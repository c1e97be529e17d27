#!/bin/sh
# Releases README.md's plan. It's apart from the searches so that each script takes under a minute.
exec test/release_callers.sh plan
