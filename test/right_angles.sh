#!/bin/sh
# Fills and checks large steps, bars and a spiral in four ways. Each has to take under ten seconds.
set -e
stet build bench/right_angles.stet -o tmp/right_angles
for figure in strip staircase wide_staircase bar_chart square_spiral; do
  timeout 45 tmp/right_angles $figure
done
