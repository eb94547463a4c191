# For scripts that play a program which imports the package. This makes an empty one, adds the
# package as README.md says to, and leaves the script in that program's folder.
set -eu

package=$PWD
scratch=$(mktemp -d)
trap 'rm -rf "$scratch"' EXIT
cd "$scratch"
stet new importer tool empty
cd importer
stet add "$package" scope/outline

# Prints the first example beneath this heading of README.md.
readme_example() {
  awk -v heading="## $1" '
    /^## / { is_beneath = $0 == heading }
    is_inside && /^```/ { found = 1; exit }
    is_inside { print }
    is_beneath && /^```stet/ { is_inside = 1 }
    END { if (!found) { print "README.md has no example beneath " heading > "/dev/stderr"; exit 1 } }
  ' "$package/README.md"
}

# Releases src/main.stet, and expects the program to print just these lines.
expect_release_prints() {
  stet release
  out/main > "$scratch/printed"
  printf '%s\n' "$@" | diff - "$scratch/printed"
}
