#!/bin/sh
# A script in Stet isn't optimized, so this one builds the program that it times.
set -e
stet build tests/flush_speed.stet -o tmp/flush_speed
tmp/flush_speed
