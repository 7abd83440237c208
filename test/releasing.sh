#!/bin/sh
# Releases programs that say `must not panic`, in a new project that has added the package. That
# release trusts less of the package's claims than its own proofs do, so they can't show this.
set -eu

package=$PWD
folder=$(mktemp -d)
trap 'rm -rf "$folder"' EXIT
stet new "$folder/user" tool empty >/dev/null
cd "$folder/user"
stet add "$package" vendor/envelope >/dev/null

# Releases the program on standard input, which has to print $1.
expect_release() {
  cat >src/main.stet
  stet release
  printed=$(out/main) && [ "$printed" = "$1" ] && return
  echo "This should print '$1', and printed '$printed':"
  cat src/main.stet
  exit 1
}

# Each has a program to itself, since what's proved for one call could help another.
for save in 'wrap_within(44)' 'wrap_for_within(:version(1), 44)'; do
  expect_release 44 <<END
must not panic

import vendor/envelope { Reader }

const notes = Reader { kind: "note", versions: [1] }

fn main() {
  draft = notes.draft(envelope.wrap("note", 1, "tea"))
  Console.print("{draft.$save.bytes.size}")
}
END
done
