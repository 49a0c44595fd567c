#!/bin/sh
# Runs bench/clicks.stet, which takes minutes unless it's optimized.
set -e
mkdir -p tmp
stet build bench/clicks.stet -o tmp/clicks
tmp/clicks
