#!/bin/sh
# Publishing proves each claim for any importer, and only warns of one that it can't. This takes
# over a minute, so run it by hand, from the project's top, after changing a claim or a proof.
set -eu

scratch=$(mktemp -d)
trap 'rm -rf "$scratch"' EXIT

# Publishing writes a file into the package's folder, so this publishes a copy.
mkdir "$scratch/depreciation"
cp -R ./*.stet proofs "$scratch/depreciation"
cd "$scratch/depreciation"
stet publish ../releases 1.0 2>&1 | tee ../report.txt

if grep -F "not-assumed" ../report.txt ./*.stet proofs/*.stet > /dev/null; then
  echo "Programs can't assume a claim, or the warning about one was silenced."
  exit 1
fi
grep -F "Programs that trust depreciation will assume its claims." ../report.txt
grep -F "publish: passed." ../report.txt
