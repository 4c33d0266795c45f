#!/bin/sh
# Runs one of this folder's scripts, which take minutes and about 4 GB, against tmp/main. From the
# project's top: stet build && slow/run.sh slow/many_notices.stet
set -e
folder=$(mktemp -d)
trap 'rm -rf "$folder"' EXIT
stet build "$1" --dev -o "$folder/script"
export PROGRAM="${PROGRAM:-$PWD/tmp/main}" PORT="${PORT:-8090}"
cd "$folder"
URL="http://127.0.0.1:$PORT" ./script
