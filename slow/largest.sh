#!/bin/sh
# Runs the scripts in test/ with the largest file, the longest history and the longest name. It takes
# about twelve minutes, and 7 GB of disk. Usage: slow/largest.sh PROGRAM [PORT]
set -e
PROGRAM=$(realpath "$1")
PORT=${2:-8099}
SCRIPTS=$(dirname "$0")/../test
FOLDER=$(mktemp -d)
trap 'rm -rf "$FOLDER"' EXIT
export PROGRAM PORT
DATA=$FOLDER/full MEMORY_MIB=128 NAME_BYTES=1024 "$SCRIPTS/full_memory.py"
DATA=$FOLDER/large VERSIONS=100000 UPLOAD_MIB=5120 "$SCRIPTS/run.py"
