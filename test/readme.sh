#!/bin/sh
# Runs the example in README.md, and expects the output that's shown there. It starts in an empty
# folder.
set -eu
. "$(dirname "$0")/helpers.sh"

readme="$(dirname "$0")/../README.md"

# Prints the lines of all the README's blocks of this kind.
blocks() { awk -v start="\`\`\`$1" '/^```/ { inside = $0 == start; next } inside' "$readme"; }

standin() { "$PROGRAM" "$@"; }

commands=$(blocks sh)
printed=$(eval "$commands")
same "$printed" "$(blocks text)"
same "$(cat Red/Braids/trenzas.mp4 Blue/Braids/boda.mp4 | xargs)" 'braids wedding'
cmp Blue/Braids/boda.mp4 Reel/boda.mp4
