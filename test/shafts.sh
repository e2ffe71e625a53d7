#!/bin/sh
# The largest shafts each take less than 10 seconds in a built program.
set -eu

stet build bench/shafts.stet -o tmp/shafts
timeout 90 tmp/shafts
