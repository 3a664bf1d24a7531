#!/bin/sh
# A script in Stet isn't optimized, so this one builds the program that it times.
set -e
stet build bench/kept_spaces.stet -o tmp/kept_spaces
tmp/kept_spaces
