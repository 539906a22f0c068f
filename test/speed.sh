#!/bin/sh
# A .stet script is built without optimization, so speed is checked on a real build.
set -e
stet build bench/floor.stet -o tmp/floor
tmp/floor
stet build bench/forged.stet -o tmp/forged
tmp/forged
stet build bench/grids.stet -o tmp/grids
tmp/grids
stet build bench/joining.stet -o tmp/joining
tmp/joining
stet build bench/encoding.stet -o tmp/encoding
tmp/encoding
