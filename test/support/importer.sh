# For scripts that play a program which imports the package. This makes an empty one, adds the
# package as README.md says to, and leaves the script in that program's folder.
set -eu

package=$PWD
scratch=$(mktemp -d)
trap 'rm -rf "$scratch"' EXIT
cd "$scratch"
stet new importer tool empty
cd importer
stet add "$package" scope/outline

# Prints the first block in this language beneath this heading of README.md.
readme_block() {
  awk -v heading="$1" -v fence='```'"$2" '
    /^##+ / { is_beneath = substr($0, index($0, " ") + 1) == heading }
    is_inside && /^```/ { found = 1; exit }
    is_inside { print }
    is_beneath && $0 == fence { is_inside = 1 }
    END { if (!found) { print "README.md has no example beneath " heading > "/dev/stderr"; exit 1 } }
  ' "$package/README.md"
}

readme_example() { readme_block "$1" stet; }

# Releases src/main.stet, and expects the program to print just these lines.
expect_release_prints() {
  stet release
  out/main > "$scratch/printed"
  printf '%s\n' "$@" | diff - "$scratch/printed"
}
