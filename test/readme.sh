#!/bin/sh
# Runs each of the README's examples in a program that has added the package. What it prints has to
# end with the text block that follows it.
set -eu

package=$PWD
importer=$(mktemp -d)
trap 'rm -rf "$importer"' EXIT
cd "$importer"
cp "$package/package.stet" .
stet add "$package" local/modeswitch

awk '
  /^```stet$/ { count += 1; file = "example_" count ".stet"; next }
  /^```text$/ { file = "example_" count ".shown"; next }
  /^```$/ { file = "" }
  file != "" { print > file }
' "$package/README.md"

for example in example_*.stet; do
  shown=${example%.stet}.shown
  stet run "$example" > printed
  tail -n "$(grep -c '' "$shown")" printed | diff "$shown" -
done
