# Notes

## Open questions
None.

## Rules that must always hold
1. My data is never opened by a program that doesn't know a section necessary for reading it, and
   never rewritten by one that doesn't know a section necessary for reading or writing it.
2. An older program never loses or changes a section that it doesn't know.
3. My data is never put through a lossy conversion when a lossless route exists.
4. A failed conversion leaves my original intact, and gives back nothing half converted.
5. What I wrap is what comes back, but for the sections that I'm told a limit left out, and damaged
   bytes are refused.
6. A program that can handle my data, directly or by its conversions, is never refused, and what it
   reads or drafts is always in a version that it declared. So is what it saves, unless it gives a
   target. But one that can rewrite my data only with loss has to say so.
7. I never get a draft or upgraded bytes that went through a lossy step unless that call allowed
   loss. A lossy step in saving a draft needs the consent of the call that saves it.
8. A program never adds, changes or removes a section that it knows only for reading, and never
   rewrites a payload that such a section guards.
9. What I save for an audience is refused by none of its members, and none needs a lossy step to use
   it.
10. What I save for a named version is in that version.
11. A target gets round no rule about sections, loss or failed conversions.
12. What I save with a limit is never larger than that limit.
13. A limit never changes the payload, the version or a necessary section, and leaves nothing out of
    a save that fits.
14. Saving never changes the draft, so I can try again with another limit.
15. By the same steps, a draft or an upgrade gives the payload that reading gives, or it fails.
16. An envelope with one changed byte, or that's cut short but not empty, is never taken for other
    data or another revision.
17. No envelope can put a line break or a control character into the words of the package's failures.
18. A limit never leaves out a section that the saver doesn't know, or knows only for reading, even
    if the save then can't fit.

## Other rules
- Converting in memory in order to read is a read, and wrapping the result again is a write. So an
  unknown section that's necessary for writing stops an upgrade, but doesn't stop an old version
  from being read through conversions.
- A lossy route is offered by a verdict, and taken by `read`, with no consent. Allowing loss never
  changes which route is chosen.
- Loss that isn't allowed is reported after bad bytes and the verdict's refusal, and before any step
  is run, so before `NoConverter`. The failure holds the route's first lossy step.
- For reading, a section that's known for reading only is like any known one, and a step may add
  one. For rewriting and upgrading, the steps get it, but otherwise it's as if it weren't listed. A
  name that's in both of a reader's lists is fully known.
- A rewrite's read-only sections are compared only with each other, and only after the last step. So
  a step may move the reader's own past them, or change one that a later step puts back. But a step
  that leaves a necessary one ends the call at once, as rule 8 asks.
- If the last step does several wrong things, the failure names a necessary undeclared section
  first, then a read-only one that it disturbed, and then any other undeclared one.
- Kinds and section names are compared byte for byte, and may be any text. A version is any u32.
- A backslash in a kind or a name isn't escaped in a failure's words, so only the failure itself
  tells a line feed from a name that spells out `\u000a`.
- Several sections may share a name. Each is judged by its own need, and `content.section` returns
  the first.
- On rewriting, the reader's sections take the places of the known ones in order, and any more go at
  the end. So a rewrite that changes nothing gives the same bytes.
- A conversion may add a section that's in neither of the reader's lists, if it doesn't guard the
  call's use. It's then in `content`, but it can't be written.
- With no target, a version that the reader can use as it is isn't converted. To have an old one
  upgraded on rewriting, list it in `read_only_versions`, or not at all.
- A conversion may go to a lower version, and a route may pass through versions that the reader
  doesn't list. Either way the verdict is `upgrade_first`.
- Between routes with as many lossy steps and as many steps, the one to the highest version wins, and
  then the one whose conversions were declared first.
- A refusal names the first of these that applies: a wrong kind, the first unknown necessary section,
  no route.
- Bytes after an envelope, an unknown layout revision and an unknown need are all refused.
- The versions that a saver lists play no part in the route to a target. So an upgrade whose start
  meets the target gives the same bytes, even if the saver knows nothing of that version.
- An undeclared section in a draft stops a save for a target before any step, even one that would
  have removed it. Asking for the draft's route doesn't look at its content, and so still answers.
- When no version suits an audience, the member that's named is the first that leaves none of the
  versions that the saver can reach, with or without loss. A member of another kind leaves none.
- A member's refusal is its verdict on the finished envelope. Its own conversions aren't run.
- A limit goes by the sections as the last step left them, so it may leave out one that a step added
  or made ignorable. A section that a step removed isn't named as left out.
- A section that a limit left out isn't put back, even if there's room for it once others have gone.
- An undeclared section stops a save with a limit, even if it's ignorable and too large to fit.
- A limit is any Int. Nothing fits a negative one, so that fails like any other that's too small.
