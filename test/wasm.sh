#!/bin/sh
# Runs README.md's first program as WebAssembly, in a project that has added the package.
set -e
package=$PWD
scratch=$(mktemp -d)
trap 'rm -rf "$scratch"' EXIT
cd "$scratch"
stet new app tool empty >/dev/null
cd app
stet add "$package" study/flashcast >/dev/null

awk '/^```/ { fences++; next } fences == 1' "$package/README.md" >src/main.stet
stet run --wasm >../printed

# The program reads the clock, so its day's date is left out.
sed 's/^[0-9T:.-]*Z: /DAY: /' ../printed >../found
printf 'card 1 is due again in 19 days\nDAY: 1 due, for 6s\n' | diff - ../found
