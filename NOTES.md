# Notes

## Open questions
- **What is "space saved" measured against?** Here it's the bytes of the keys and values, less the
  size of the table's file, so it's negative for a tiny table or for data that won't compress.
  Counting a whole page for each slot would flatter every table, even one of random bytes.
- **What is "slack"?** Here it's the part of an uncompressed page that's kept empty. A page that
  would grow into it is split at once, without an attempt to compress it that would likely fail.
- **May a key be of any length?** The spec gives no limit, but a branch page has to hold several
  keys that may not compress. So a key is at most a quarter of a slot. Values have no limit.

## Rules that must always hold
1. Every row comes back byte for byte, whether or not it compresses.
2. A page never spills into the next slot. If it no longer fits, it's split.
3. A command's changes are saved whole or not at all, and once it reports success, no crash or power
   cut loses them.
4. A table whose recompressions often fail is given more slack, but never more than its limit.
5. Damage to a file is reported, and never passed off as rows.
6. The report tells the truth about the space saved and the recompressions made.
