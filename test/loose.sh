#!/bin/sh
# Fills and checks large shapes of loose rings, each of which has to take under ten seconds.
set -e
folder=$(mktemp -d)
trap 'rm -r "$folder"' EXIT
stet build bench/loose.stet -o "$folder/loose"
for layout in grid checkerboard frames; do timeout 10 "$folder/loose" $layout 100000; done
for layout in nested nested_diamonds nested_wide; do timeout 10 "$folder/loose" $layout 50000; done
