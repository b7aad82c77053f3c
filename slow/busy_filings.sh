#!/bin/sh
# Runs test/busy_filings.py on three million cards. Usage: slow/busy_filings.sh PROGRAM
set -e
script=$(realpath "$(dirname "$0")/../test/busy_filings.py")
program=$(realpath "$1")
folder=$(mktemp -d)
trap 'rm -rf "$folder"' EXIT
cd "$folder"
CARDS=3000000 DUE=200000 PROGRAM=$program PORT=${PORT:-8099} "$script"
