#!/bin/sh
# Adds the package to a new project and releases the demo there. Such a release proves some of the
# package's claims over again, and can refuse a proof that `stet prove` accepts here.
set -eu
package=$(cd "$(dirname "$0")/.." && pwd)
project=$(mktemp -d)
trap 'rm -rf "$project"' EXIT
cd "$project"

cp "$package/package.stet" .
sed 's|^import rateaudit|import ops/rateaudit|' "$package/demo/main.stet" > main.stet
stet add "$package" ops/rateaudit > added.txt 2>&1 || { cat added.txt; exit 1; }
if grep panic added.txt; then exit 1; fi

stet release main.stet
out/main | grep -q 'needless refusal'
