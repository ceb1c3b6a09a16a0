#!/bin/sh
# Follows README.md as a new user would, and checks that its restore is the one that's tested.
set -eu

package=$PWD
work=$(mktemp -d)
trap 'rm -rf "$work"' EXIT

# Prints a block of README.md, given its language and its number among those in that language.
block() {
  awk -v fence="\`\`\`$1" -v wanted="$2" '
    /^```/ { is_inside = ($0 == fence && ++seen == wanted); next }
    is_inside
  ' "$package/README.md"
}

cd "$work"
ln -s "$package" statutes
eval "$(block sh 1)"

block stet 1 > src/main.stet
stet run > "$work/printed"
block text 1 | diff - "$work/printed"

block stet 2 > src/restore.stet
stet check src/restore.stet
sed 's|law/statutes|statutes|' src/restore.stet | diff - "$package/demo/restore.stet"
