#!/bin/sh
# Runs test/long_history.py on 1,200,000 entries. Usage: slow/long_history.sh PROGRAM
set -e
script=$(realpath "$(dirname "$0")/../test/long_history.py")
program=$(realpath "$1")
folder=$(mktemp -d)
trap 'rm -rf "$folder"' EXIT
cd "$folder"
ENTRIES=1200000 PROGRAM=$program PORT=${PORT:-8099} "$script"
