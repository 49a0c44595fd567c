#!/bin/sh
# Runs bench/long_queue.stet, which times an optimized build.
set -e
mkdir -p tmp
stet build bench/long_queue.stet -o tmp/long_queue
tmp/long_queue
