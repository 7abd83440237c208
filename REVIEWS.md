# Reviews

## 2027-01-07, after "Make a save fit a size limit"
No bug was found.

### What was tried
All of it was from another project that had added the package.
- 60,000 random cases of `read`, `draft`, `upgrade`, `upgrade_for`, `wrap`, `wrap_for`, `wrap_within`
  and `wrap_for_within`, against a new model with its own encoder and zlib's CRC. They had empty,
  repeated and non-ASCII names, versions up to the largest u32, cycles and tied routes, audiences,
  steps that fail or add, remove or reorder sections, and limits from below 0 to above the size.
  Every byte, name and failure's words agreed.
- The order in which sections are left out, from 2 to a million of them, with many ties and sizes
  from 0 to 17 MB. It was right, and a million took under 2 s.
- Every cut and every flipped bit of an envelope, the same envelope twice, and one inside another.
- Long routes, with versions that are close or far apart. The sections are checked after each step,
  as README.md says, so a hundred steps over a million known sections took 15 s.

### Gaps for the owner to decide
Each follows README.md or NOTES.md, but could hurt a user.
1. **A limit can't leave out another program's ignorable section.** This is the open question in
   NOTES.md. Take the ticket's draft, with a reader that doesn't list "thumb". A limit of 447 drops
   the user's own "undo" and keeps the larger "thumb". A limit of 326 fails with "the envelope needs
   387 bytes". So a newer program's large thumbnail can keep an older one from saving at all.
2. **A failure inside `convert` can look like the outer envelope's.** Let a step upgrade an envelope
   that's in the payload, and pass its failure on. If the payload is "raw", upgrading the sound outer
   envelope fails with `:not_an_envelope`. If the inner route is lossy, it fails with
   `LossNotAllowed`, even with `allow_loss: true`. The compiler refused a `catch` of every failure
   right on that call, but not one on a function around it.
3. **Some damage isn't called damage.** An envelope that's cut to under 4 bytes, or has a bit flipped
   in its first 4, is `:not_an_envelope`. A flipped bit in the fifth is `:unknown_revision`. A caller
   that takes the first for data from before it used envelopes would import a damaged file, and the
   same goes for 2.
4. **A limit can change what `content.section` finds.** With an "undo" of 50 bytes and then one of 2,
   a limit of 100 leaves out the first, as the ticket asks. `section("undo")` then gives the second,
   and `left_out` says only "undo", and not which.
5. **`read` and then `envelope.wrap` gets round the rules on rewriting.** An envelope with an unknown
   "sig" that's necessary for writing, and an unknown ignorable "color", came out with neither, and
   with no failure.
6. **An audience's member may still fail to open a save.** One that needs its own lossless step is
   accepted, though that step then fails on what was saved.
