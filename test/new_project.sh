# The scripts here read this with `.`, so it has no #! line. It makes a new project that has added
# the package, as README.md says to, and goes there. The project is removed when the script ends.

package=$PWD
folder=$(mktemp -d)
trap 'rm -rf "$folder"' EXIT
stet new "$folder/user" tool empty >/dev/null
cd "$folder/user"
stet add "$package" vendor/envelope >/dev/null

# Runs the command after $1, which has to succeed and print $1.
expect_output() {
  expected=$1
  shift
  printed=$("$@") && [ "$printed" = "$expected" ] && return
  echo "This should print '$expected', and printed '$printed':"
  cat src/main.stet
  exit 1
}
