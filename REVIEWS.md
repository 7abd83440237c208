# Reviews
Gaps 3, 7, 8 and 15 below have since been mended, and the owner has made gap 1 a rule.

## 2027-01-07, after "Make a save fit a size limit"
No bug was found.

### What was tried
All of it was from another project that had added the package.
- 60,000 random cases of `read`, `draft`, `upgrade`, `upgrade_for`, `wrap`, `wrap_for`, `wrap_within`
  and `wrap_for_within`, against a new model with its own encoder and zlib's CRC. They had empty,
  repeated and non-ASCII names, versions up to the largest u32, cycles and tied routes, audiences,
  steps that fail or add, remove or reorder sections, and limits from below 0 to above the size.
  Every byte, name and failure's words agreed.
- The order in which sections are left out, from 2 to a million of them, with many ties and sizes
  from 0 to 17 MB. It was right, and a million took under 2 s.
- Every cut and every flipped bit of an envelope, the same envelope twice, and one inside another.
- Long routes, with versions that are close or far apart. The sections are checked after each step,
  as README.md says, so a hundred steps over a million known sections took 15 s.

### Gaps for the owner to decide
Each follows README.md or NOTES.md, but could hurt a user.
1. **A limit can't leave out another program's ignorable section.** This is the open question in
   NOTES.md. Take the ticket's draft, with a reader that doesn't list "thumb". A limit of 447 drops
   the user's own "undo" and keeps the larger "thumb". A limit of 326 fails with "the envelope needs
   387 bytes". So a newer program's large thumbnail can keep an older one from saving at all.
2. **A failure inside `convert` can look like the outer envelope's.** Let a step upgrade an envelope
   that's in the payload, and pass its failure on. If the payload is "raw", upgrading the sound outer
   envelope fails with `:not_an_envelope`. If the inner route is lossy, it fails with
   `LossNotAllowed`, even with `allow_loss: true`. The compiler refused a `catch` of every failure
   right on that call, but not one on a function around it.
3. **Some damage isn't called damage.** An envelope that's cut to under 4 bytes, or has a bit flipped
   in its first 4, is `:not_an_envelope`. A flipped bit in the fifth is `:unknown_revision`. A caller
   that takes the first for data from before it used envelopes would import a damaged file, and the
   same goes for 2.
4. **A limit can change what `content.section` finds.** With an "undo" of 50 bytes and then one of 2,
   a limit of 100 leaves out the first, as the ticket asks. `section("undo")` then gives the second,
   and `left_out` says only "undo", and not which.
5. **`read` and then `envelope.wrap` gets round the rules on rewriting.** An envelope with an unknown
   "sig" that's necessary for writing, and an unknown ignorable "color", came out with neither, and
   with no failure.
6. **An audience's member may still fail to open a save.** One that needs its own lossless step is
   accepted, though that step then fails on what was saved.

## 2027-01-07, a second look
No bug was found. The nearest thing to one is gap 7.

### What was tried
- 40,000 envelopes with a right checksum, nearly half of them laid out wrongly: bad UTF-8, unknown
  needs, counts up to 2^64 - 1, and bytes cut or put in. Names had NULs, byte order marks and
  look-alike accents. Each was inspected, drafted and saved within a limit, in a caller that was
  built for Python, JavaScript and WebAssembly. All three agreed with a new model.
- Callers in another project: converters that read files, are stored, or fail with types named like
  the package's; 200 saves of one draft by `tasks.map`; and the least and greatest limits. The
  compiler refuses to forge a draft, to call `format.decode`, or to let a step change its original.
- `stet release` of the package and of callers, and `stet prove deps` in a caller.
- A payload of over 4 GiB, upgraded and fitted in about 6 s each; 2 million conversions among 1,500
  versions; 300,000 long names that are nearly alike; and peak memory, where README.md's figures
  for an upgrade are right.

### More gaps for the owner to decide
None breaks a rule in SPEC.md, README.md or NOTES.md, but each could hurt a user.

7. **A program that says `must not panic` can't be released if it saves with a limit.** Add the
   package, put that line at the top of main.stet, and call `draft.wrap_within(44)` or
   `draft.wrap_for_within(:version(1), 44)`. `stet release` fails with "`wrap_within` may panic",
   and points into limits.stet. With `draft.wrap()` it passes, as did a program that made every
   other call. README.md says that these two can't panic either, and none was seen. The program is
   released if it says `must only panic explicitly` instead, which promises less.
8. **`read` and `upgrade` can give different payloads by the same lossless step.** Version 1 is
   "tea 2", with an ignorable "unit" of " kg" that the reader lists as read-only. The step appends
   the unit, or " g" if there's none. `read` gives "tea 2 kg". `upgrade` hides the section from the
   step, and saves "tea 2 g" with no failure. A step can't tell a hidden section from a missing one.
9. **A save for an audience can lock its saver out.** A saver that writes 3 and converts 3 to 2, like
   the ticket's, saves for a member that writes 2. Its own `read` of that save then fails with "no
   conversions lead from version 2". It's only stopped if the saver lists itself as a member.
10. **A member that knows more versions can make a save fail.** The saver converts 3 to 2 to 1, and
    the last step removes a necessary "tags". For a member that writes just 1, the save works. For
    one that writes 1 and 2, it fails with "member 0 would refuse it", though 1 would still do.
11. **Removing a section moves the later ones past another program's.** Take "thumb", an unknown
    "note", and "undo". A limit that leaves out "thumb" gives "note", "undo". Removing it from the
    draft gives "undo", "note". That matters if a section applies to the one before or after it.
12. **A draft can open and then not be savable.** If a step adds an ignorable "log" that the reader
    doesn't list, `draft` succeeds, and the save fails with `UndeclaredSection`, after the user's
    edits. The caller has to remove that section to save them.
13. **A limit takes more memory than README.md's figures for an upgrade.** With 300 MiB in one place,
    the peak was 4 times a payload, 6 times an unknown section and 7 times a known one. For an
    upgrade it was 3, 4 and 5.
14. **Reading a current version gets slower with each conversion that's declared,** though none is
    run. A small envelope took 0.2 µs with none, 3.6 µs with 50 and 55 µs with 1,000. That would be
    felt by a program that wraps each of millions of records.
15. **The demo's lossless step from 1 to 2 can split an item.** `add_shared_item` on the version 1
    list "salt | pepper,tea" saves "salt,pepper,tea,jam". The step back refuses an item with a comma
    for just that reason. The demo's own lists don't meet this, but a caller may copy its converter.
