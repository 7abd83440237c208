# envelope

Saved data outlives the program that wrote it. A newer release has to open the files of an older
one, and an older release mustn't spoil those of a newer one. This Stet package does that
bookkeeping. It works on bytes, and does no input or output.

You wrap your data, the *payload*, in an *envelope*. That adds a checksum, the *kind* of data, the
*version* of its format, and any *sections*, which are named extras such as a color or a signature.
To open an envelope, you describe your program in a `Reader`: the versions and sections that it
knows, and the *conversions* that it has from one version to another. The package decides whether
that reader may open the payload, and by which *route* of conversions. It calls your `convert`
function for each *step* of the route, and wraps the result again when you save.

## Opening, changing and saving

Add the package to your project with `stet add PATH/TO/envelope vendor/envelope`. This program opens
an old note, adds a line to it, and saves it in the current version.

```stet
import vendor/envelope { Content, Conversion, Reader, Section }

data UnknownStep {}

// This program writes version 2 of a note, and can convert version 1.
const notes = Reader { kind: "note", versions: [2], conversions: [envelope.lossless(1, 2)] }

fn convert(step: Conversion, edit content: Content) {
  match (step.from, step.to) {
    (1, 2) => content.payload = content.payload.replace("\r\n", "\n")
    else => fail UnknownStep {}
  }
}

fn main() {
  // Another program saved this, with a section that ours doesn't know.
  color = Section { name: "color", need: :ignorable, bytes: "green" }
  saved = envelope.wrap("note", 1, "tea\r\nmilk", [color])

  // Reading converts a copy.
  Console.print(notes.read(saved, convert).content.payload.utf8_lossy())

  // Make changes through a draft. Calling envelope.wrap again would drop the color.
  var draft = notes.draft(saved, convert)
  draft.content.payload.extend("\njam")
  updated = envelope.inspect(draft.wrap())
  Console.print("version {updated.version}, with {updated.sections[0].name}")
}
```

It prints `tea`, `milk` and `version 2, with color`, each on its own line. A *draft* is an envelope
that's open for rewriting. If you keep envelopes in files, replace them with `io.save`, so that a
crash can't leave half of one. demo/main.stet is a longer program, which is refused some lists, asks
before it loses data, and saves for an older release.

## The calls

| Call | What it does |
|-|-|
| `wrap(kind, version, payload, sections)` | Returns the bytes of a new envelope. |
| `inspect(saved)` | Checks an envelope, and returns its header but not its payload. |
| `reader.verdict(header, purpose)` | Returns `:allowed`, `:upgrade_first(route)` or `:refused(why)`, for `:reading` or `:rewriting`. |
| `reader.read(saved, convert)` | Returns the content, its version and the route that was taken. |
| `reader.draft(saved, convert, allow_loss: false)` | The same for rewriting. Change `draft.content`, and call `draft.wrap()`. |
| `reader.upgrade(saved, convert, allow_loss: false)` | Returns the envelope in a version that the reader can write. |
| `draft.wrap_for(target, convert, allow_loss: false)` | Returns the draft's bytes in a version that meets the target. |
| `reader.upgrade_for(saved, target, convert, allow_loss: false)` | Returns the envelope in a version that meets the target. |
| `draft.route_for(target)`, `reader.route_for(header, target)` | Returns the route that those would take. |
| `draft.wrap_within(limit)` | Returns at most `limit` bytes, and the names of the sections that were left out to fit. |
| `draft.wrap_for_within(target, limit, convert, allow_loss: false)` | The same for a target. |

`read` and `draft` don't need a `convert` if the reader has no conversions. A call fails with
`Invalid` for bad bytes, a `Refusal` where the verdict is one, or whatever your `convert` failed with.

A failure's words are safe to log. Where they show a kind or a section's name, each character from
U+0000 to U+001F or from U+007F to U+009F, and U+2028 and U+2029, appears as `\u` and four lowercase
hex digits. The failure itself holds the exact text.

## Versions and routes

A `Reader` lists the `versions` that it reads and writes, any `read_only_versions`, and its
`conversions`. Declare each as `lossless(from, to)`, or as `lossy(from, to)` if it may lose something.

The route with the fewest lossy steps is chosen, and then the shortest. `read` takes a lossy route
if there's no other. But `draft` and `upgrade` then fail with `LossNotAllowed`, which holds the
first lossy `step`, before they run any. Ask your user about that file, and if they agree, call
again with `allow_loss: true`. To ask beforehand, look at the verdict's `route.is_lossy()`.

## Sections

A `Reader` lists the names of the `sections` that it can read and write, and any
`read_only_sections`, such as a signature that it can check but can't make. A read-only section is
*known* for reading, and unknown for rewriting or upgrading. A name that's in both lists is fully
known. `content` has the payload and just the saved sections that are known for that use.

Whoever writes a section gives it a `need`, which says what a program that doesn't know it may do.
A section that isn't ignorable is *necessary*, and it *guards* each use that's refused here.

| An unknown section that's | Reading, even through conversions | Rewriting or upgrading |
|-|-|-|
| `:ignorable` | allowed | allowed, and the section is carried forward |
| `:for_writing` | allowed | refused |
| `:for_reading` | refused | refused |

To write a section that you add, in a step or an edit, list it in the reader's `sections`. Otherwise
writing it fails with `UndeclaredSection`, and so does a call as soon as a step adds an unknown one
that guards that call's use. So a draft can open and then fail to save, if a step added an ignorable
section that the reader doesn't list. Remove it from `draft.content` to save your edits.

Your steps get the same sections in a draft or an upgrade as in a read, including the read-only ones,
so they make the same payload. But the last step has to leave the read-only ones as they were. If it
has added, changed, removed or reordered any, the call fails with `UndeclaredSection`, which names
one of those. Otherwise they're taken out of a draft's `content`, and carried forward.

A save puts the content's sections in the places where the known ones were, in order, and any more at
the end. So removing one from a draft moves the later ones up, perhaps past another program's, which
matters if a section applies to its neighbor.

## Saving for other programs

The *saver* is the reader that makes a save. `draft.wrap()` and `upgrade` save a version that it
writes, which may lock an older release out. To say who a save is for, give `wrap_for` or
`upgrade_for` a `Target`. That's either a named version or an *audience*, which is a list of other
readers, its *members*, and what each has to be able to do.

```stet
const older = Reader { kind: "note", versions: [1] }
const newer = Reader { ..notes, conversions: notes.conversions + [envelope.lossless(2, 1)] }

fn convert_either_way(step: Conversion, edit content: Content) {
  match (step.from, step.to) {
    (2, 1) => content.payload = content.payload.replace("\n", "\r\n")
    else => convert(step, edit content)
  }
}

fn add_jam(saved: [u8]) -> List<u8> {
  var draft = newer.draft(saved, convert_either_way)
  draft.content.payload.extend("\njam")

  // To name the version instead, the target would be :version(1).
  target = envelope.Target.audience([envelope.Member { reader: older, purpose: :rewriting }])
  draft.wrap_for(target, convert_either_way)
}
```

The saver's own conversions lead to the target, by the best route as above, and the saver needn't
list the version that's saved. A draft starts from its own version and edited content, and is never
changed by a save, so you can try again. An upgrade goes straight from the saved version. If the
start meets the target, no step is run, and `wrap_for` needs no `convert`. A lossy route needs
`allow_loss` in that call, however the draft was opened. The steps get the sections that they would
if the draft had been saved and read. The saver's sections are judged, and the unknown and read-only
ones carried, as in any rewrite.

An audience is met by any version that suits every `Member`. A version suits a member that has the
envelope's kind, and can open that version for its `purpose`, as it is or by its own lossless
conversions. Sections play no part in the choice, since steps may change them. But if a member would
refuse the finished envelope, the save fails, and no other version is tried.

The saver is only a member if you list it. Otherwise it may be unable to read its own save, as when
it converts 2 to 1 but not 1 to 2.

A save for a target fails with the first of these that applies. Members are counted from 0.

| Failure | When |
|-|-|
| `Invalid` | The bytes are bad. |
| `Refusal` | The saver has the wrong kind, or doesn't know a necessary section. |
| `UndeclaredSection` | The draft has a section that the saver doesn't declare. |
| `Refusal.no_route(start)` | The named version can't be reached. |
| `NoSuitableVersion { member }` | No version that suits the audience can be reached, even with loss. Going in order, this member rules out the last one. |
| `LossNotAllowed { step }` | The route is lossy, and the call doesn't allow that. |
| Your own, `NoConverter` or `UndeclaredSection` | A step fails, can't be run, adds a section that can't be written, or disturbs a read-only one. |
| `MemberWouldRefuse { member, refusal }` | This is the first member that would refuse the finished envelope. |

To ask first, call `route_for`. It returns the route, which may be empty, or fails with the saver's
`Refusal` or `NoSuitableVersion`. It runs no step, needs no consent, and judges neither the members'
sections nor a draft's content.

## Fitting a size limit

`wrap_within` and `wrap_for_within` save a draft as `wrap` and `wrap_for` do, but take a `limit`: the
most bytes that the whole envelope may have. They return a `Fitted`, with the `bytes` to save and the
names of the sections that were `left_out`, in the order that they went.

```stet
// A limit can only leave out a section that the reader lists.
const synced = Reader { ..notes, sections: ["thumb", "undo"] }

fn fit_slot(saved: [u8]) -> List<u8> {
  fitted = synced.draft(saved, convert).wrap_within(4096)
  for name in fitted.left_out { Console.print("there was no room for {name}") }
  fitted.bytes
}
```

The size is that of the finished envelope, after any steps, and plays no part in choosing the route.
If it fits, even exactly, you get the same bytes as with no limit. If not, ignorable sections are left
out one at a time until it does. The largest goes first, counting its name's bytes and its own, and
of two as large, the later. Sections that share a name go one by one. The rest are unchanged and in
the same order. This needs no `allow_loss`, and the draft keeps every section, so you can try again.

If the first of two sections with one name is left out, `content.section` then finds the second, and
`left_out` gives only the name, and not which one went.

Only a section that's in the reader's `sections` can be left out. An unknown or read-only one is
another program's, so it's carried forward even if it's ignorable, and counts toward the size.

If the envelope can't be made to fit, the save fails with `TooLarge { needed, limit }`, where `needed`
is the smallest size that it could have had. Every other failure comes before that one.

## The layout

Numbers are unsigned and big-endian. A *sized* field is an 8-byte count, and then that many bytes.

| Field | Bytes |
|-|-|
| Magic and revision | `89 45 4e 56`, then `01` |
| Kind | sized, UTF-8 |
| Version | 4 |
| Number of sections | 8 |
| Each section | 1 for its need (0 ignorable, 1 for writing, 2 for reading), a sized UTF-8 name, and its sized bytes |
| Payload | sized |
| Checksum | 4, the CRC-32 (as in zlib) of all that's before it |

The checksum catches accidents, and not forgery. Bytes are `:damaged` if just one of their first five
is wrong, and the checksum is right once that's put right. So are one, two or three bytes that start
the magic. Worse damage can't be told from other data: if two of the first five bytes are wrong, or
one is and there's other damage too, you get `:not_an_envelope`, or `:unknown_revision` if the magic
is whole. An empty file is `:not_an_envelope` too. Allow for that before you import such bytes.

## Time and memory

An envelope is handled whole, in memory, and an upgrade holds the payload three times: the original,
the converted copy and the result. It holds a section's bytes up to five times, so put bulk in the
payload. A save with a limit first makes the whole envelope, and if that's too large, reads it back
and writes the smaller one. So it can hold the payload four times, an unknown section six times and
a known one seven times.

Opening an envelope gets slower with each conversion that the reader declares, even if none is run.
A small one took about 0.2 µs to read with no conversions, 4 µs with 50 and 55 µs with 1,000, which
you'd notice if you wrap each of millions of records.

The sections are checked again after each step of a route, which may also take a pass over the names
that the reader lists. A draft keeps a copy of its reader, and `wrap_for` converts a copy of its
content. Each member of an audience takes a pass over the finished envelope's sections.

## What's proved

These hold for any bytes, reader, target and limit, and for a `convert` that may change the content
in any way, or fail. The claims about `convert` are in converter_claims/, and the rest are beside the
code. None of the calls in the table of calls, nor `draft.wrap`, can panic or run forever.

- **What you wrap comes back,** from `inspect` and `read`, and no other bytes decode to it. An
  envelope with one byte changed is `:damaged`. So is one that's cut short but not empty, unless
  what's left happens to end in its own checksum, and then it's `:malformed`. One with more bytes
  after it is refused.
- **Only a reader that understands a payload gets it.** Neither you nor your steps get one of another
  kind, or with an unknown section that guards that use, even if a step added it. A reader that has
  the kind, the necessary sections and any route isn't refused, and what it reads or drafts is in a
  version that it declared.
- **The best route is taken.** No other has fewer lossy steps, or as many and fewer in all. A lossy
  rewrite is stopped before any step, unless that call allows loss.
- **The route's steps run once each, in order.** The first gets what it would in a read, each later
  one gets what the last left, and the result is what's returned or saved. After a step fails, no
  other runs, and you get that failure. No call can change your bytes, and no save your draft.
- **Every save keeps the unknown and read-only sections,** unchanged and in order. If no conversion
  is needed, `upgrade` returns the same bytes.
- **A save meets its target.** It's in the named version, or in one that suits every member. That no
  member is barred by a section is checked on every call.
- **A save is within its limit,** and is the same as with no limit if that fits. Otherwise it only
  lacks ignorable sections that the reader can write, and it's only `TooLarge` if it wouldn't fit
  without all of those.
- **A call only fails for a reason that's true,** and no kind or section's name can put a line break
  or a control character into a failure's words.

### Where the proofs stop

- Nothing checks that your `convert` is right, that it returns without a panic, or that a step which
  you call `lossless` loses nothing.
- What's said of failures holds if `convert` fails with a type of your own. If it passes on one of
  this package's failures, such as from opening an envelope inside the payload, a sound envelope
  may seem to be `:not_an_envelope` or refused. So catch those inside `convert`.
- A member is judged by the `Reader` that you give for it. Its own conversions aren't run, so they
  may still fail on what you save.
- `envelope.wrap` knows no reader. Nothing stops a program from passing it what `read` returned, and
  so saving a lossy conversion or a stale signature. Save changes through a draft.
- Damage to several bytes is only caught by the checksum and the layout. About one random change in
  four billion has the right checksum.
- The proofs rely on the claims of Stet's own libraries, such as its CRC-32, and say nothing of how
  much time or memory a call takes.

### What's only tested

- The layout is tested against an envelope that was worked by hand, and ties between routes against
  a search of every route.
- Each call that opens or saves is compared with a plain version, on random cases. That covers where
  edited or converted sections go among the unknown ones, which sections a limit leaves out, that no
  more go than it takes, and the names in `left_out`. It also covers the whole order of a save's
  failures, and which section is named when steps disturb the read-only ones or several bar a member.
- `wrap_for_within` is proved to fit what one call of `wrap_for` gives. That it runs your steps just
  as `wrap_for` would, and passes that call's failures on, is only tested.
- Examples test that `allow_loss` is false if it's left out, that `wrap_for` fails with `NoConverter`
  if it needs a `convert` and has none, and the exact words of each failure, with every
  character of Unicode.
- Scripts test that another project can make each call, run the first example above and compile the
  others, and be released under `must not panic`. They also run a payload of 256 MiB, and a million
  sections, conversions and members.
