# Notes

## Open questions about the spec
- **May an exclusion lie inside an essential folder?** The spec only says that none may cover one.
  We take the safer reading: all that's in an essential folder is essential too.
- **Is a count that equals the target "under" it?** We say yes, so the target is the most watches
  that may remain.
- **Whose is a watch that several processes hold,** as after a fork? The kernel charges for it once,
  so we count it once, under the lowest of the given process IDs.
- **Where is a watch on a file that has several names?** Under just one of them: an essential one if
  there is one, or else the first that the walk finds.

## Rules that must always hold
1. Every watch is counted once, under a path or as unresolved.
2. A watch is never put under a path that isn't the file it's on.
3. No exclusion that I'm offered lies inside another.
4. No exclusion covers a folder that I marked essential, however I spelled it.
5. The saving that I'm promised is the number of watches that were seen beneath the exclusions.
6. If exclusions can reach my target, I'm offered as few as will do it. If they can't, I'm told.
7. If something couldn't be read, I'm told. Nothing on my machine is changed.
