#!/bin/sh
# Runs programs in a new project that has added the package. The compiler treats an added package
# differently from one that's in the same folder, so tests/ can't do this.
set -eu

. test/new_project.sh

# A function that lists no failures has to be able to make the call $1, which gives $2. Each call
# has a program to itself, since one call can work out failures that another would be missing.
expect_call() {
  cat >src/main.stet <<END
import vendor/envelope { Reader }

const notes = Reader { kind: "note", versions: [1] }

data Broken {}

fn convert(_step: envelope.Conversion, edit _content: envelope.Content) { fail Broken {} }

fn call(saved: [u8]) -> Int { $1 }

fn main() { Console.print("{call(envelope.wrap("note", 1, "tea"))}") }
END
  expect_output "$2" stet run src/main.stet
}

expect_call 'envelope.inspect(saved).version' 1
expect_call 'notes.read(saved).version' 1
expect_call 'notes.read(saved, convert).version' 1
expect_call 'notes.draft(saved).wrap().size' 44
expect_call 'notes.draft(saved, convert).wrap().size' 44
expect_call 'notes.draft(saved, allow_loss: true).wrap().size' 44
expect_call 'notes.upgrade(saved, convert).size' 44
expect_call 'notes.upgrade(saved, convert, allow_loss: true).size' 44
expect_call 'notes.route_for(envelope.inspect(saved), :version(1)).steps.size' 0
expect_call 'notes.upgrade_for(saved, :audience([]), convert).size' 44
expect_call 'notes.draft(saved).route_for(:audience([])).steps.size' 0
expect_call 'notes.draft(saved).wrap_for(:version(1)).size' 44
expect_call 'notes.draft(saved).wrap_for(:version(1), convert, allow_loss: true).size' 44
expect_call 'notes.draft(saved).wrap_within(44).bytes.size' 44
expect_call 'notes.draft(saved).wrap_for_within(:version(1), 44).bytes.size' 44
expect_call 'notes.draft(saved).wrap_for_within(:version(1), 44, convert, true).left_out.size' 0

# Callers copy the examples in README.md.
sed -n '/^```stet$/,/^```$/p' "$package/README.md" | grep -v '^```' >src/main.stet
expect_output 'tea
milk
version 2, with color' stet run src/main.stet
