#!/bin/sh
# Releases every kind of caller, which takes about five minutes with nothing cached. The gate only
# runs the quick ones, so run this from the project's top after any change to a claim or a proof.
exec test/release_callers.sh all
