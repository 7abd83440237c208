# envelope

Saved data outlives the program that wrote it. This Stet package wraps a payload in a checked header
that gives its kind, its version and its extension sections. A program declares what it understands
and which conversions it has, and the package decides whether it may read the payload, may rewrite
it or must first upgrade it, and by which steps. It works on bytes, and does no input or output.

Add it to your project with `stet add PATH/TO/envelope vendor/envelope`. Then:

```stet
import vendor/envelope { Content, Conversion, Reader, Section }

data UnknownStep {}

// This program writes version 2 of a note, and can convert version 1.
const notes = Reader { kind: "note", versions: [2], conversions: [envelope.lossless(1, 2)] }

fn convert(step: Conversion, edit content: Content) {
  match (step.from, step.to) {
    (1, 2) => content.payload = content.payload.replace("\r\n", "\n")
    else => fail UnknownStep {}
  }
}

fn main() {
  // Another program saved this, with a section that ours doesn't know.
  color = Section { name: "color", need: :ignorable, bytes: "green" }
  saved = envelope.wrap("note", 1, "tea\r\nmilk", [color])

  // Reading converts a copy.
  Console.print(notes.read(saved, convert).content.payload.utf8_lossy())

  // Make changes through a draft. Calling envelope.wrap again would drop the color.
  var draft = notes.draft(saved, convert)
  draft.content.payload.extend("\njam")
  updated = envelope.inspect(draft.wrap())
  Console.print("version {updated.version}, with {updated.sections[0].name}")
}
```

This prints `tea`, `milk` and `version 2, with color`. demo/main.stet is a longer program, which
meets verdicts, refusals and a lossy save that's stopped and then allowed, and saves a list for an
older release. If you keep envelopes in files, replace them with `io.save`, so that a crash can't
leave half of one.

## The calls

| Call | What it does |
|-|-|
| `wrap(kind, version, payload, sections)` | Returns the bytes of a new envelope. |
| `inspect(saved)` | Checks an envelope, and returns its header but not its payload. |
| `reader.verdict(header, purpose)` | Returns `:allowed`, `:upgrade_first(route)` or `:refused(why)`, for `:reading` or `:rewriting`. |
| `reader.read(saved, convert)` | Returns the content, its version and the route that was taken. |
| `reader.draft(saved, convert, allow_loss: false)` | The same for rewriting. Change `draft.content`, and call `draft.wrap()`. |
| `reader.upgrade(saved, convert, allow_loss: false)` | Returns the envelope in a version that the reader can write. |
| `draft.wrap_for(target, convert, allow_loss: false)` | Returns the draft's bytes in a version that meets the target. |
| `reader.upgrade_for(saved, target, convert, allow_loss: false)` | Returns the envelope in a version that meets the target. |
| `draft.route_for(target)`, `reader.route_for(header, target)` | Returns the route that those would take. |
| `draft.wrap_within(limit)` | Returns at most `limit` bytes, and the names of the sections that were left out to fit. |
| `draft.wrap_for_within(target, limit, convert, allow_loss: false)` | The same for a target. |

`read` and `draft` don't need a `convert` if the reader has no conversions. A call fails with
`Invalid` for bad bytes, a `Refusal` where the verdict is one, or whatever your `convert` failed with.
To write a section that you add, in a conversion or an edit, list it in the reader's `sections`.
Otherwise writing it fails with `UndeclaredSection`, and so does a call as soon as a step adds an
unknown one that guards that call's use.

A failure's words are safe to log. Where they show a kind or a section's name, each character from
U+0000 to U+001F or from U+007F to U+009F, and U+2028 and U+2029, appears as `\u` and four lowercase
hex digits. The failure itself holds the exact text.

A `Reader` lists the `versions` that it reads and writes, any `read_only_versions`, the names of the
`sections` that it knows, any `read_only_sections`, and its `conversions`, each `lossless(from, to)`
or `lossy(from, to)`. A read-only section, such as a signature that you can check but can't make, is
known for reading, and unknown for rewriting or upgrading. A name that's in both lists is fully
known. `content` has the payload and just the saved sections that are known for that use. The others
go by their `need`:

| An unknown section that's | Reading | Rewriting or upgrading |
|-|-|-|
| `:ignorable` | allowed | allowed, and the section is carried forward |
| `:for_writing` | allowed | refused |
| `:for_reading` | refused | refused |

Your steps get the same sections in a draft or an upgrade as in a read, including the read-only ones,
so they make the same payload. But the last step has to leave the read-only ones as they were. If it
has added, changed, removed or reordered any, the call fails with `UndeclaredSection`, which names
one of those. They're then taken out of a draft's `content`, and carried forward.

The route with the fewest lossy steps is chosen, and then the shortest. `read` takes a lossy route
if there's no other. But `draft` and `upgrade` then fail with `LossNotAllowed`, which holds the
first lossy `step`, before they run any. Ask your user about that file, and if they agree, call
again with `allow_loss: true`. To ask beforehand, look at the verdict's `route.is_lossy()`.

## Saving for other programs

`draft.wrap()` and `upgrade` save a version that the saver writes, which may lock an older release
out. To say who a save is for, give `wrap_for` or `upgrade_for` a `Target`:

```stet
const older = Reader { kind: "note", versions: [1] }

// `convert` has to handle this step back too.
const newer = Reader { ..notes, conversions: notes.conversions + [envelope.lossless(2, 1)] }

fn add_jam(saved: [u8]) -> List<u8> {
  var draft = newer.draft(saved, convert)
  draft.content.payload.extend("\njam")

  // To name the version instead, the target would be :version(1).
  draft.wrap_for(:audience([envelope.Member { reader: older, purpose: :rewriting }]), convert)
}
```

The saver's own conversions lead to the target, by the best route as above, and the saver needn't
list the version that's saved. A draft starts from its own version and edited content, and is never
changed by a save, so you can try again. An upgrade goes straight from the saved version. If the
start meets the target, no step is run, and `wrap_for` needs no `convert`. A lossy route needs
`allow_loss` in that call, however the draft was opened. The steps get the sections that they would
if the draft had been saved and read. The saver's sections are judged, and the unknown and read-only
ones carried, as in any rewrite.

An audience is met by any version that suits every `Member`, and the saver is only one if you list
it. A version suits a member that has the envelope's kind, and can open that version for its
`purpose`, as it is or by its own lossless conversions. Sections play no part in the choice, since
steps may change them. But if a member would refuse the finished envelope, the save fails, and no
other version is tried.

A save for a target fails with the first of these that applies. Members are counted from 0.

| Failure | When |
|-|-|
| `Invalid` | The bytes are bad. |
| `Refusal` | The saver has the wrong kind, or doesn't know a necessary section. |
| `UndeclaredSection` | The draft has a section that the saver doesn't declare. |
| `Refusal.no_route(start)` | The named version can't be reached. |
| `NoSuitableVersion { member }` | No version that suits the audience can be reached, even with loss. Going in order, this member rules out the last one. |
| `LossNotAllowed { step }` | The route is lossy, and the call doesn't allow that. |
| Your own, `NoConverter` or `UndeclaredSection` | A step fails, can't be run, adds a section that can't be written, or disturbs a read-only one. |
| `MemberWouldRefuse { member, refusal }` | This is the first member that would refuse the finished envelope. |

To ask first, call `route_for`. It returns the route, which may be empty, or fails with the saver's
`Refusal` or `NoSuitableVersion`. It runs no step, needs no consent, and judges neither the members'
sections nor a draft's content.

## Fitting a size limit

`wrap_within` and `wrap_for_within` save a draft as `wrap` and `wrap_for` do, but take a `limit`: the
most bytes that the whole envelope may have. They return a `Fitted`, with the `bytes` to save and the
names of the sections that were `left_out`, in the order that they went.

```stet
// A limit can only leave out a section that the reader lists.
const synced = Reader { ..notes, sections: ["thumb", "undo"] }

fn fit_slot(saved: [u8]) -> List<u8> {
  fitted = synced.draft(saved, convert).wrap_within(4096)
  for name in fitted.left_out { Console.print("there was no room for {name}") }
  fitted.bytes
}
```

The size is that of the finished envelope, after any steps, and plays no part in choosing the route.
If it fits, even exactly, you get the same bytes as with no limit. If not, ignorable sections are left
out one at a time until it does. The largest goes first, counting its name's bytes and its own, and
of two as large, the later. Sections that share a name go one by one. The rest are unchanged and in
the same order. This needs no `allow_loss`, and the draft keeps every section, so you can try again.

Only a section that's in the reader's `sections` can be left out. An unknown or read-only one is
another program's, so it's carried forward even if it's ignorable, and counts toward the size.

If the envelope can't be made to fit, the save fails with `TooLarge { needed, limit }`, where `needed`
is the smallest size that it could have had. Every other failure comes before that one.

## The layout

Numbers are unsigned and big-endian. A *sized* field is an 8-byte count, and then that many bytes.

| Field | Bytes |
|-|-|
| Magic and revision | `89 45 4e 56`, then `01` |
| Kind | sized, UTF-8 |
| Version | 4 |
| Number of sections | 8 |
| Each section | 1 for its need (0 ignorable, 1 for writing, 2 for reading), a sized UTF-8 name, and its sized bytes |
| Payload | sized |
| Checksum | 4, the CRC-32 (as in zlib) of all that's before it |

The checksum catches accidents, and not forgery. Bytes are `:damaged` if just one of their first five
is wrong, and the checksum is right once that's put right. So are one, two or three bytes that start
the magic. Worse damage can't be told from other data: if two of the first five bytes are wrong, or
one is and there's other damage too, you get `:not_an_envelope`, or `:unknown_revision` if the magic
is whole. An empty file is `:not_an_envelope` too. Allow for that before you import such bytes.

An envelope is handled whole, in memory, and an upgrade holds the payload three times: the original,
the converted copy and the result. It holds a section's bytes up to five times, so put bulk in the
payload. The sections are checked again after each step of a route, which also takes a pass over the
names that the reader lists. A draft keeps a copy of its reader's conversions, and `wrap_for`
converts a copy of its content. Each member of an audience takes a pass over the finished envelope's
sections. A save with a limit first makes the whole envelope, and if that's too large, reads it back
and writes the smaller one.

## What's proved

The numbers are those of the rules in NOTES.md. A read-only section counts as known for reading, and
as unknown for rewriting or upgrading. Rules 1 to 8 and 15 are about calls with no target and no limit,
9 to 11 about those with just a target, and 12, 13 and 18 about those with a limit.

1. `read`, `draft` and `upgrade` never return a payload, or pass it to `convert`, if it's of another
   kind or has an unknown section that guards that use, whether it was saved or a step added it.
2. A draft is wrapped with exactly its content, and with every unknown section of the original,
   unchanged and in order. An upgrade keeps those sections too. If no conversion is needed,
   `upgrade` returns the same bytes, and a draft whose sections weren't edited keeps them all in
   their places.
3. A verdict's route is made of the reader's own conversions. No other route has fewer lossy steps,
   or as many and fewer steps in all, so a lossless one always wins. `read`, `draft` and `upgrade`
   run the verdict's steps once each, in order, and no others.
4. After a step fails, no other is run, nothing is returned, and the caller gets that failure. The
   original can't change, since every call only borrows it.
5. What `wrap` is given is what `inspect` and `read` find, and no other bytes decode to it. The
   first step gets the payload and all the known and read-only sections, and each later one gets
   what the last one left. What's left at the end is what `read` returns, and without the read-only
   sections, what `draft` returns and `upgrade` writes.
   `content.section` finds the first section with exactly that name. An envelope is refused if any
   one byte is changed, if it's cut short, or if it has more after it. The `Invalid` that's given is
   true of the bytes, as "The layout" has it, so none that start with the magic are
   `:not_an_envelope`.
6. A reader that has the right kind, the necessary sections and any route is never refused, and it
   gets the version at the route's end, which is one that it declared. `read`, `draft` and `upgrade`
   only fail for bad bytes, with the verdict's refusal, with a step's failure, or because a step
   added an unknown section that guards that use. `draft` and `upgrade` also fail for loss that
   isn't allowed, or if the last step disturbed the read-only sections, and `upgrade` if it left any
   that the reader doesn't list. A refusal names the first reason that applies. A call that gets as
   far as a step, and has no `convert`, fails with `NoConverter`.
7. `draft` and `upgrade` never run a lossy step unless `allow_loss` is true. They fail with
   `LossNotAllowed` just when it's false and the verdict's route is lossy. Then no step has been
   run, and the failure holds the route's first lossy one.
8. What `draft.wrap` and `upgrade` return has the same read-only sections as the original, in the
   same order, whatever the steps and edits did. They return nothing if one of those is necessary.
9. For what `wrap_for` or `upgrade_for` saves for an audience, no member's verdict is a refusal or a
   lossy route. The version is proved to suit them, and the sections are checked on every call.
10. What they save for a named version is in that version.
11. For any target:
    - `route_for` gives a route of the saver's own conversions to a version that meets the target,
      and an empty one if the start does. No other has fewer lossy steps, or as many and fewer in
      all. It only fails if the saver has the wrong kind, lacks a necessary section or has no such
      route, and `NoSuitableVersion` names the member that rules out the last reachable version.
    - A save runs that route's steps once each, in order, and no others. No step gets, and nothing
      is saved with, a necessary section that the saver can't write. The content passes from the
      envelope, or the one that `draft.wrap` would make, through each step to what's written, as in
      5 and 15. Unknown sections are carried unchanged and in order, and read-only ones are spared
      as in 8.
    - A lossy route is stopped before any step, unless that call allows loss. After a step fails, no
      other is run, and the caller gets that failure. A save only borrows the draft or the bytes.
    - A save only fails for a reason in the table of failures that's true. `MemberWouldRefuse` comes
      after all the steps, and names the first member that a section bars, and such a section.
    - If the saver may rewrite an envelope that meets the target already, and no member would refuse
      it, `upgrade_for` returns the same bytes.
12. What `wrap_within` and `wrap_for_within` return is never larger than the limit.
13. They make the whole envelope once, by `wrap` or `wrap_for`, and then fit it to the limit.
    - If it's within the limit, they return the same bytes, and `left_out` is empty.
    - If it isn't, they leave out only ignorable sections that are in the reader's `sections`. The
      kind, the version and the payload are kept, and the other sections are unchanged and in order.
    - They fail with `TooLarge` just when it would be over the limit even without all the sections
      that may go. The failure holds that size and the limit.
    - What `wrap_for_within` saves still meets its target, as in 9 and 10. That it runs your steps
      just as `wrap_for` would, once each, and passes their failures on, is only tested.
14. A save only borrows the draft, so it can't change it.
15. `draft` and `upgrade` start their steps from just what `read` does, and pass it on as in 5. So if
    your steps depend only on what they're given, the same ones make the same payload. Neither call
    succeeds unless the last step left the read-only sections as they were.
16. An envelope with any one byte changed is `:damaged`. So is one that's cut short but not empty,
    unless what's left happens to end in its own checksum, and then it's `:malformed`.
17. The words of a `Refusal`, an `UndeclaredSection` and a `MemberWouldRefuse` have no line break or
    control character, whatever they hold. The package's other failures hold no text.
18. `wrap_within` and `wrap_for_within` keep every unknown or read-only section, as in 13.

No bytes, reader, target or limit can make any call in the table of calls, or `draft.wrap`, panic or run
forever.

### Where the proofs stop

- The rules about `convert` are proved in proved.stet and the proved_*.stet files, for a converter
  that may change the content in any way, or fail. Nothing checks that yours is right, that it
  returns without a panic, or that a step which you call `lossless` loses nothing.
- What's said of failures holds if `convert` fails with a type of your own. If it passes on one of
  this package's failures, such as from opening an envelope inside the payload, a sound envelope
  may seem to be `:not_an_envelope` or refused. So catch those inside `convert`.
- A member is judged by the `Reader` that you give for it. Its own conversions aren't run, so they
  may still fail on what you save.
- `envelope.wrap` knows no reader. Nothing stops a program from passing it what `read` returned, and
  so saving a lossy conversion or a stale signature. Save changes through a draft.
- Other damage, to several bytes, is only caught by the checksum and the layout. About one random
  change in four billion has the right checksum.
- They rely on the claims of Stet's own libraries, such as its CRC-32, and say nothing of how much
  time or memory a call takes.

### What's only tested

- That the bytes are laid out as above, against an envelope that was worked by hand.
- How ties between routes are broken, against a search of every route.
- Where a reader's sections go among the unknown ones once they've been edited or converted.
  tests/model.tests compares that, and all of `read`, `draft`, `upgrade`, `route_for`, `wrap_for`,
  `upgrade_for`, `wrap_within` and `wrap_for_within`, with a plain version.
- That the read-only section which a failure names is one that the steps disturbed, and not another.
- Which of the reader's ignorable sections a limit leaves out, that no more go than it takes, and
  the names in `left_out`.
- The whole order of a save's failures, which section a member's refusal names if several bar it,
  and that `wrap_for` fails with `NoConverter` if it needs a `convert` and has none.
- That `allow_loss` is false if it's left out.
- The words of each failure, and how they show each character of Unicode.
- Size and speed: test/large.stet runs a 256 MiB payload, a million sections that are known,
  read-only or unknown, a million conversions, a million members, a hundred members with ten
  thousand conversions each, a save that leaves out a million sections, and a kind of 16 MiB.
- That another project can add the package, make each call, run the first example above and compile
  the others, in test/importing.sh.
- That a program which says `must not panic` can make each call and be released, in
  test/releasing.sh.
