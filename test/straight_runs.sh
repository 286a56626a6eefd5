#!/bin/sh
# Skips the straight runs of a square with a million vertices, which has to take under ten seconds.
set -e
stet build bench/straight_runs.stet -o tmp/straight_runs
timeout 10 tmp/straight_runs 250000
