#!/bin/sh
# Proves the package's claims again inside a project that has added it. proofs/found isn't copied,
# so a claim that needs a saved proof would be lost to an importer. Run this from the package's top.
set -eu

package=$PWD
scratch=$(mktemp -d)
trap 'rm -rf "$scratch"' EXIT

stet new "$scratch/importer" tool empty
cd "$scratch/importer"
stet add "$package" local/timebase
stet prove deps
