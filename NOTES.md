# Notes

## Rules that must always hold
No target or limit gets round any of these.

1. My data is never opened by a program that doesn't know a section necessary for reading it. It's
   never rewritten by one that can't write a section necessary for reading or writing it.
2. A program never adds, changes or loses a section that it doesn't know, or knows only for reading,
   even if a save then can't fit its limit.
3. My data is never put through a lossy conversion when a lossless route exists. No draft, upgrade
   or save goes through a lossy step unless that very call allowed loss.
4. A failed conversion leaves my original intact, and gives back nothing half converted. Saving
   never changes a draft, so I can try again.
5. What I wrap is what comes back, but for the sections that I'm told a limit left out. Damaged
   bytes are refused, and an envelope with one changed byte, or that's cut short but not empty, is
   never taken for other data or another revision.
6. A program that can handle my data, directly or by its conversions, is never refused, though it
   may have to allow loss. What it reads or drafts is always in a version that it declared, and so
   is what it saves with no target.
7. By the same steps, a draft or an upgrade gives the payload that reading gives, or it fails.
8. What I save for a named version is in that version. What I save for an audience is refused by
   none of its members, and none needs a lossy step to use it.
9. What I save with a limit is never larger than that limit. A limit never changes the payload, the
   version or a necessary section, and leaves nothing out of a save that fits.
10. No envelope can put a line break or a control character into the words of the package's failures.

## Other rules
### Names and sections
- Kinds and section names are compared byte for byte, and may be any text. A version is any u32.
- A backslash in a kind or a name isn't escaped in a failure's words, so only the failure itself
  tells a line feed from a name that spells out `\u000a`.
- Several sections may share a name. Each is judged by its own need, and `content.section` returns
  the first.
- A step may add an unlisted section that's necessary for writing, if the call only reads.
- The steps of a read may add, change or remove a read-only section.
- A rewrite's read-only sections are compared only with each other, and only after the last step. So
  a step may move the reader's own past them, or change one that a later step puts back. But a step
  that leaves a necessary one ends the call at once, as rule 1 asks.

### Routes
- With no target, a version that the reader can use as it is isn't converted. To have an old one
  upgraded on rewriting, list it in `read_only_versions`, or not at all.
- A conversion may go to a lower version, and a route may pass through versions that the reader
  doesn't list. Either way the verdict is `upgrade_first`.
- Between routes with as many lossy steps and as many steps, the one to the highest version wins, and
  then the one whose conversions were declared first.
- The versions that a saver lists play no part in the route to a target. So an upgrade whose start
  meets the target gives the same bytes, even if the saver knows nothing of that version.

### Failures
- An envelope that has a section with an unknown need is refused.
- A refusal names the first of these that applies: a wrong kind, the first unknown necessary section,
  no route.
- In `draft` and `upgrade`, loss that isn't allowed is reported after bad bytes and the verdict's
  refusal, and before `NoConverter`.
- If the last step does several wrong things, the failure names a necessary undeclared section
  first, then a read-only one that it disturbed, and then any other undeclared one.

### Limits
- A limit goes by the sections as the last step left them, so it may leave out one that a step added
  or made ignorable. A section that a step removed isn't named as left out.
- A limit is any Int. Nothing fits a negative one, so that fails like any other that's too small.
