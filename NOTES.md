# Notes

## Open questions
- **Is a conversion a write?** The spec doesn't say. Here, converting in memory in order to read is
  a read, and wrapping the result again is a write. So an unknown section that's necessary for
  writing stops an upgrade, but doesn't stop an old version from being read through conversions.
- **May a lossy route be taken without asking?** Here, yes, if there's no lossless one: declaring a
  lossy conversion is the reader's consent. The verdict shows the route beforehand.

## Rules that must always hold
1. My data is never opened by a program that doesn't know a section necessary for reading it, and
   never rewritten by one that doesn't know a section necessary for reading or writing it.
2. An older program never loses or changes a section that it doesn't know.
3. My data is never put through a lossy conversion when a lossless route exists.
4. A failed conversion leaves my original intact, and gives back nothing half converted.
5. What I wrap is what comes back, and damaged bytes are refused.
6. A program that can handle my data, directly or by its conversions, is never refused, and only
   ever gets a version that it declared.
