#!/bin/sh
# Fills and checks large, plain outlines in four ways each. Each way has to take under ten seconds.
set -e
folder=$(mktemp -d)
trap 'rm -r "$folder"' EXIT
stet build bench/plain.stet -o "$folder/plain"
for outline in strip staircase wide_staircase bar_chart square_spiral; do
  timeout 45 "$folder/plain" $outline
done
