#!/bin/sh
# Runs one of the scripts in test/ in an empty folder, as `stet test --scripts` would.
# Usage: slow/support/run.sh SCRIPT PROGRAM
set -e
script=$(realpath "$(dirname "$0")/../../test/$1")
program=$(realpath "$2")
folder=$(mktemp -d)
trap 'rm -rf "$folder"' EXIT
cd "$folder"
PROGRAM=$program PORT=${PORT:-8099} "$script"
