#!/bin/sh
# Runs two scripts in test/ with the largest file, the longest history, the longest name and a
# year's logs, and the two in slow/. It takes about an hour, and 10 GB of disk.
# Usage: slow/largest.sh PROGRAM [PORT]
set -e
PROGRAM=$(realpath "$1")
PORT=${2:-8099}
SLOW=$(dirname "$0")
SCRIPTS=$SLOW/../test
FOLDER=$(mktemp -d)
trap 'rm -rf "$FOLDER"' EXIT
export PROGRAM PORT
# The least memory that README.md asks for, and about the most that one file can fill.
for MIB in 128 300; do
  DATA=$FOLDER/full$MIB MEMORY_MIB=$MIB NAME_BYTES=1024 RULE_COUNT=100 "$SCRIPTS/full_memory.py"
done
# With a short name, a marker that has the longest tags is more than a full store lets a job add.
for BYTES in 8 1024; do
  DATA=$FOLDER/dated$BYTES DATED=1 MEMORY_MIB=128 NAME_BYTES=$BYTES RULE_COUNT=100 "$SCRIPTS/full_memory.py"
done
for BYTES in 40 1024; do
  DATA=$FOLDER/schedule$BYTES NAME_BYTES=$BYTES PYTHONPATH=$SCRIPTS "$SLOW/full_schedule.py"
done
for EDIT in 1 2; do
  DATA=$FOLDER/markers$EDIT MARKERS=$EDIT NAME_BYTES=40 PYTHONPATH=$SCRIPTS "$SLOW/full_schedule.py"
done
DATA=$FOLDER/drawn PYTHONPATH=$SCRIPTS "$SLOW/full_of_markers.py"
DATA=$FOLDER/restart40 MARKERS=2 NAME_BYTES=40 RESTART_MIB=256 PYTHONPATH=$SCRIPTS "$SLOW/full_schedule.py"
# README.md doesn't promise that this one clears at 128 MB, so it checks the remedy.
DATA=$FOLDER/restart1024 MARKERS=1 NAME_BYTES=1024 RESTART_MIB=256 PYTHONPATH=$SCRIPTS "$SLOW/full_schedule.py"
DATA=$FOLDER/large VERSIONS=100000 LOGS=14600 UPLOAD_MIB=5120 "$SCRIPTS/large_inputs.py"
