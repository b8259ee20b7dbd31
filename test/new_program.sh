# A script reads this with `.`, and is then in a new program that has added the package. The program
# is removed when the script ends, and $package is the package's folder.
#
# This has no #! line, since `stet test --scripts` would then run it as a test.
package=$PWD
scratch=$(mktemp -d)
trap 'rm -rf "$scratch"' EXIT

stet new "$scratch/program" tool empty
cd "$scratch/program"
stet add "$package" graphs/scc
