#!/bin/sh
# Runs test/claiming.sh for the other types that README.md calls proved. Run it from the package's
# folder after changing or pruning a proof. It takes a few minutes.
set -eu

test/claiming.sh Int Int
test/claiming.sh Int Text
test/claiming.sh Text Int
test/claiming.sh '(Text, Int)' '(Text, Int)'
