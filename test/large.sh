#!/bin/sh
# Fills and checks each of the benchmark's polygons, at a size that quadratic work wouldn't finish.
set -e
folder=$(mktemp -d)
trap 'rm -r "$folder"' EXIT
stet build bench/main.stet -o "$folder/bench"
timeout 120 "$folder/bench" 300000
