#!/bin/sh
# Runs bench/long_stream.stet, which takes minutes unless it's optimized.
set -e
mkdir -p tmp
stet build bench/long_stream.stet -o tmp/long_stream
tmp/long_stream
