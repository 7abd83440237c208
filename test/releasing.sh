#!/bin/sh
# Releases programs that say `must not panic`, in a new project that has added the package. That
# release trusts less of the package's claims than its own proofs do, so they can't show this.
set -eu

. test/new_project.sh

# Releases the program on standard input, which has to print $1.
expect_release() {
  cat >src/main.stet
  stet release
  expect_output "$1" out/main
}

# Each has a program to itself, since what's proved for one call could help another.
for save in 'wrap_within(44)' 'wrap_for_within(:version(1), 44)'; do
  expect_release 44 <<END
must not panic

import vendor/envelope { Reader }

const notes = Reader { kind: "note", versions: [1] }

fn main() {
  draft = notes.draft(envelope.wrap("note", 1, "tea"))
  Console.print("{draft.$save.bytes.size}")
}
END
done

# This makes every call and words every failure, for any bytes, reader, target and limit. Add any new
# call to it.
expect_release 44 <<'END'
must not panic

import vendor/envelope { Content, Conversion, Reader, Target }

data Broken {}

fn convert(step: Conversion, edit content: Content) {
  if step.is_lossy { fail Broken {} }
  content.sections.reverse()
}

fn make_each_call(reader: Reader, saved: [u8], target: Target, limit: Int) -> Int {
  header = envelope.inspect(saved)
  if reader.verdict(header, :reading) is :upgrade_first(route) { _ = route.is_lossy() }
  _ = reader.read(saved).content.section(header.kind)
  _ = reader.read(saved, convert)
  _ = reader.upgrade(saved, convert, allow_loss: true)
  _ = reader.route_for(header, target)
  _ = reader.upgrade_for(saved, target, convert)

  draft = reader.draft(saved, convert)
  _ = draft.route_for(target)
  _ = draft.wrap_for(target, convert)
  _ = draft.wrap_within(limit)
  _ = draft.wrap_for_within(target, limit, convert)
  draft.wrap().size
}

fn main() {
  conversions = [envelope.lossless(0, 1), envelope.lossy(2, 1)]
  notes = Reader { kind: "note", versions: [1], conversions }
  size = make_each_call(notes, envelope.wrap("note", 1, "tea"), :version(1), 44) catch problem {
    Console.print("{problem}")
    return
  }

  Console.print("{size}")
}
END
