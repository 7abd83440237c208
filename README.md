# envelope

Saved data outlives the program that wrote it. This Stet package wraps a payload in a checked header
that gives its kind, its version and its extension sections. A program declares what it understands
and which conversions it has, and the package decides whether it may read the payload, may rewrite
it or must first upgrade it, and by which steps. It works on bytes, and does no input or output.

Add it to your project with `stet add PATH/TO/envelope vendor/envelope`. Then:

```stet
import vendor/envelope { Content, Conversion, Reader, Section }

data UnknownStep {}

// This program writes version 2 of a note, and can convert version 1.
const notes = Reader { kind: "note", versions: [2], conversions: [envelope.lossless(1, 2)] }

fn convert(step: Conversion, edit content: Content) {
  match (step.from, step.to) {
    (1, 2) => content.payload = content.payload.replace("\r\n", "\n")
    else => fail UnknownStep {}
  }
}

fn main() {
  // Another program saved this, with a section that ours doesn't know.
  color = Section { name: "color", need: :ignorable, bytes: "green" }
  saved = envelope.wrap("note", 1, "tea\r\nmilk", [color])

  // Reading converts a copy.
  Console.print(notes.read(saved, convert).content.payload.utf8_lossy())

  // Make changes through a draft. Calling envelope.wrap again would drop the color.
  var draft = notes.draft(saved, convert)
  draft.content.payload.extend("\njam")
  updated = envelope.inspect(draft.wrap())
  Console.print("version {updated.version}, with {updated.sections[0].name}")
}
```

This prints `tea`, `milk` and `version 2, with color`. demo/main.stet is a longer program, which
meets verdicts, refusals and a lossy conversion. If you keep envelopes in files, replace them with
`io.save`, so that a crash can't leave half of one.

## The calls

| Call | What it does |
|-|-|
| `wrap(kind, version, payload, sections)` | Returns the bytes of a new envelope. |
| `inspect(saved)` | Checks an envelope, and returns its header but not its payload. |
| `reader.verdict(header, purpose)` | Returns `:allowed`, `:upgrade_first(route)` or `:refused(why)`, for `:reading` or `:rewriting`. |
| `reader.read(saved, convert)` | Returns the content, its version and the route that was taken. |
| `reader.draft(saved, convert)` | The same for rewriting. Change `draft.content`, and call `draft.wrap()`. |
| `reader.upgrade(saved, convert)` | Returns the envelope in a version that the reader can write. |

`read` and `draft` don't need a `convert` if the reader has no conversions. A call fails with
`Invalid` for bad bytes, a `Refusal` where the verdict is one, or whatever your `convert` failed with.

A `Reader` lists the `versions` that it reads and writes, any `read_only_versions`, the names of the
`sections` that it knows, and its `conversions`, each `lossless(from, to)` or `lossy(from, to)`.
`content` has the payload and just those known sections. The others go by their `need`:

| An unknown section that's | Reading | Rewriting or upgrading |
|-|-|-|
| `:ignorable` | allowed | allowed, and the section is carried forward |
| `:for_writing` | allowed | refused |
| `:for_reading` | refused | refused |

The route with the fewest lossy steps is chosen, and then the shortest. A lossy route is taken if
there's no other, so look at the verdict's `route.is_lossy()` if you want to ask your user first.

## The layout

Numbers are unsigned and big-endian. A *sized* field is an 8-byte count, and then that many bytes.

| Field | Bytes |
|-|-|
| Magic and revision | `89 45 4e 56`, then `01` |
| Kind | sized, UTF-8 |
| Version | 4 |
| Number of sections | 8 |
| Each section | 1 for its need (0 ignorable, 1 for writing, 2 for reading), a sized UTF-8 name, and its sized bytes |
| Payload | sized |
| Checksum | 4, the CRC-32 (as in zlib) of all that's before it |

The checksum catches accidents, and not forgery. An envelope is handled whole, in memory, and an
upgrade holds the payload three times: the original, the converted copy and the result.

## What's proved

- `read`, `draft` and `upgrade` never return a payload, or pass it to `convert`, if it's of another
  kind or has an unknown section that guards that use.
- A draft is wrapped with exactly its content, and with every unknown section of the original,
  unchanged and in order. An upgrade keeps those sections too.
- A route is made of the reader's own conversions, and leads to a version that it declared. No other
  route has fewer lossy steps, or as many and fewer steps in all. So a lossless one always wins.
- `verdict`, `read` and `draft` never refuse a reader that has the right kind, the necessary
  sections and any route.
- `read` and `draft` run the route's steps once each, in order. After a step fails, no other is run,
  and neither they nor `upgrade` return anything.
- A header and payload that are encoded decode as they were, and no other bytes decode to them.
  Changing any one byte of an envelope gets it refused.

The rules about `convert` are proved in proved.stet, for a converter that may change the content in
any way, or fail. The original can't change, since every call only borrows it.

These are only tested: that the bytes are laid out as above; the one-line helpers `wrap`, `inspect`,
`lossless`, `lossy` and `content.section`; that each step gets what the last one made, and the caller
the final result; that `upgrade` runs the same steps as `draft`; how ties between routes are broken;
which reason a failure gives; that truncated envelopes are refused; and that an unchanged draft gives
the same bytes. test/large.stet runs a 256 MiB payload, a million sections and a million conversions.
