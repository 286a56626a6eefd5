#!/bin/sh
# Fills and checks each of the benchmark's polygons, at a size that quadratic work wouldn't finish.
set -e
stet build bench/polygons.stet -o tmp/polygons
timeout 120 tmp/polygons 300000
