# Notes

## Open questions
- **Is an "area" a rectangle?** It's taken to be a range of latitude by a range of longitude. The
  outline of a district can't be given.
- **How is a seedling named?** By a tag, a whole number that the coordinators choose. Position and
  day won't do, since one GPS reading often serves many seedlings.
- **What is "sufficiently balanced"?** Neither half keeps more than two thirds of the page's
  entries, and a box that's cut counts in both. If no cut manages that, only the closest qualify.
- **Can a wrong position or day be corrected?** Not today. The spec has no moving or removing.
- **Will copies of a campaign be changed separately, and their files then mixed,** as by a sync that
  stops halfway? It's assumed not. Such a mix can give a wrong count, or let a tag be planted twice,
  with no error until `check`. A random id for each change would catch it, but needs a new format.
- **Are campaigns from before pages had versions still in use?** A lost write can do the same harm
  there. They're read as they are. The alternative is to rewrite each one whole at its next change.
- **Is balance worth empty pages?** Seedlings along one diagonal line leave only costly balanced
  cuts, so the file grows faster than their number. 200,000 that close in from both ends take 170 MB
  where scattered ones take 24 MB, and 8 GB at a capacity of 8. Lopsided cuts would force fewer.

## Rules that must always hold
1. Child boxes cover their parent exactly, with no overlap.
2. A count for any area and period is what we'd get by checking every seedling.
3. Among the sufficiently balanced cuts that it considers, the engine picks one that forces the
   fewest splits below.
4. After a kill, a power cut or a disk failure, a command's work is all there or not there at all,
   however far its splits cascaded. Once it has reported success, it's all there.
5. No seedling is counted twice, even if we repeat a command or two of us work at once.
6. A damaged page is reported, and never counted. That includes one that has gone back to an older
   version, with a good checksum.

Rules 5 and 6 stop where nothing in the file can tell:
- Damage is noticed when a page is read. A command that doesn't need that page answers rightly.
- Damage to a page's unused bytes, or stray bytes short of a page at the file's end, changes no
  answer and isn't reported.
- If the header goes back together with every newer page that a command reads, as when a backup is
  restored, the command sees the campaign as it was then, and not a mix of two moments.
- Versions count changes, and wrap around after 2^32. So a page from another campaign, or from a
  copy that has been changed separately, passes if its place and version match, and in the tree its
  box and totals. So does such a journal. The checksums don't stop deliberate forgery.
- All that was saved before pages had versions is version 0. Until such a page is next written, an
  older copy of it can pass for it, and only `check` may notice.

## Other rules
- A branch considers every cut along a child's edge. If several balanced cuts force equally few
  splits, the evenest wins.
- A leaf considers the evenest cut on each axis. Among the balanced ones, the axes take turns.
- A seedling that lies on a cut goes to the north, the east or the later side.
- Any position on the globe and any day, even a future one, is accepted. An area can't cross the
  180th meridian, and a range that runs backward is refused.
- If a survey names a seedling twice, its last row wins. Each row that changes its status counts as
  recorded, even when the survey is repeated.
- A sheet's spare columns needn't be UTF-8, but no two columns may have the same name.
- `init` succeeds again on an empty campaign of the same capacity, and refuses any other campaign.
- Commands that only read run side by side. One that writes waits for all others, however long. That
  includes a `boxes` whose output nobody is reading.
- A journal is refused if it would replace a page whose version is later by less than 2^31. It does
  replace a page that's damaged, or that the disk can't read.
- Pages are never merged or freed, so a forced split may leave an empty leaf for good.
