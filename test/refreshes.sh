#!/bin/sh
# Runs bench/refreshes.stet, which takes minutes unless it's optimized.
set -e
mkdir -p tmp
stet build bench/refreshes.stet -o tmp/refreshes
tmp/refreshes
