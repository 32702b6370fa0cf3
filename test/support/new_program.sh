# Each script in test/ starts by reading this file. Those scripts check what only a separate program
# can show: that it builds, proves its own claims and is released. The package's answers are checked
# by the .tests files, most of which are in tests/.
#
# This makes an empty program that has added the package, and leaves the script in its folder, with
# the package's folder in $package.
set -eu

package=$PWD
program=$(mktemp -d)
trap 'rm -rf "$program"' EXIT
cd "$program"
stet new . tool empty
stet add "$package" farm/depreciation

# Releases src/main.stet, runs the release, and expects it to print just this text.
release_prints() {
  stet release
  test "$(out/main)" = "$1"
}
