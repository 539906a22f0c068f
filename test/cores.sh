#!/bin/sh
# An array of two chunks, each on its own grid, has the same bytes on one core as on four.
set -e
stet build bench/cores.stet -o tmp/cores
one=$(STET_CORES=1 tmp/cores)
four=$(STET_CORES=4 tmp/cores)
test -n "$one"
test "$one" = "$four"
