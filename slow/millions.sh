#!/bin/sh
# Runs test/many_cards.py on three million cards. Usage: slow/millions.sh PROGRAM
set -e
script=$(realpath "$(dirname "$0")/../test/many_cards.py")
program=$(realpath "$1")
folder=$(mktemp -d)
trap 'rm -rf "$folder"' EXIT
cd "$folder"
CARDS=3000000 PROGRAM=$program PORT=${PORT:-8099} "$script"
