# The start of each script that releases a program which imports the package. It isn't a test itself.
# Read it in with `.`, from the package's folder.
set -e

package=$PWD
folder=$(mktemp -d)
trap 'rm -rf "$folder"' EXIT

# Moves into a new program that has the package as acme/labels. Its src/main.stet is yours to write.
new_importer() {
  cd "$folder"
  rm -rf app
  stet new app tool empty
  cd app
  rm -f src/*.tests
  stet add "$package" acme/labels
}
