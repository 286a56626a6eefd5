#!/bin/sh
# Fills and checks large shapes of loose rings, each of which has to take under ten seconds.
set -e
stet build bench/loose_rings.stet -o tmp/loose_rings
for layout in grid checkerboard frames; do timeout 10 tmp/loose_rings $layout 100000; done
for layout in nested nested_diamonds nested_wide; do timeout 10 tmp/loose_rings $layout 50000; done
