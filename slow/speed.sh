#!/bin/sh
# All of test/speed.py, with the cases that are too slow for every run. Give it the built program:
#   slow/speed.sh tmp/main
set -eu

PROGRAM=$(realpath "$1")
export PROGRAM
script=$(realpath "$(dirname "$0")/../test/speed.py")
folder=$(mktemp -d)
trap 'rm -rf "$folder"' EXIT
cd "$folder"
"$script" --slow
