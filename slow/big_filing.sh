#!/bin/sh
# Runs test/big_filing.py on 200,000 of three million cards. Usage: slow/big_filing.sh PROGRAM
set -e
script=$(realpath "$(dirname "$0")/../test/big_filing.py")
program=$(realpath "$1")
folder=$(mktemp -d)
trap 'rm -rf "$folder"' EXIT
cd "$folder"
CARDS=3000000 DUE=200000 PROGRAM=$program PORT=${PORT:-8099} "$script"
