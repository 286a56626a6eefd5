#!/bin/sh
# Skips the straight runs of a square with a million vertices, which has to take under ten seconds.
set -e
folder=$(mktemp -d)
trap 'rm -r "$folder"' EXIT
stet build bench/traced.stet -o "$folder/traced"
timeout 10 "$folder/traced" 250000
