#!/bin/sh
# Runs bench/edges.stet, which takes minutes unless it's optimized.
set -e
mkdir -p tmp
stet build bench/edges.stet -o tmp/edges
tmp/edges
