#!/bin/sh
# Runs bench/thresholds.stet, which takes minutes unless it's optimized.
set -e
mkdir -p tmp
stet build bench/thresholds.stet -o tmp/thresholds
tmp/thresholds
