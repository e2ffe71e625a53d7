#!/bin/sh
# The largest shafts each take less than 10 seconds in a built program.
#
# `stet test --scripts` only looks for scripts in test/, so they aren't with the rest in tests/.
set -eu

stet build bench/shafts.stet -o tmp/shafts
timeout 90 tmp/shafts
