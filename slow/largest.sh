#!/bin/sh
# Runs test/run.py with the largest file and the longest history. It takes about twelve minutes, and
# 7 GB of disk. Usage: slow/largest.sh PROGRAM [PORT]
set -e
PROGRAM=$(realpath "$1")
PORT=${2:-8099}
DATA=$(mktemp -d)
trap 'rm -rf "$DATA"' EXIT
export PROGRAM PORT DATA
VERSIONS=100000 UPLOAD_MIB=5120 "$(dirname "$0")/../test/run.py"
