#!/bin/sh
set -e

# A script that's written in Stet gets a development build, which has no vector instructions.
mkdir -p tmp
stet build stress/main.stet -o tmp/stress
tmp/stress
