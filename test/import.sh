#!/bin/sh
# Adds the package to a new program, as a user would. Its guards are proved again there, without
# the files in proofs/, and that can fail even though `stet prove` passes here.
set -eu

package=$PWD
scratch=$(mktemp -d)
trap 'rm -rf "$scratch"' EXIT

cd "$scratch"
stet new shop tool empty
cd shop
stet add "$package" local/variety
