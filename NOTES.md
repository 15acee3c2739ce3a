# Notes

## Open questions
None.

## Rules that must always hold
1. Child boxes cover their parent exactly, with no overlap.
2. A count for any area and period is what we'd get by checking every seedling.
3. Among the sufficiently balanced cuts that it considers, the engine picks one that forces the
   fewest splits below.
4. After a kill, a power cut or a disk failure, a command's work is all there or not there at all,
   however far its splits cascaded. Once it has reported success, it's all there.
5. No seedling is counted twice, even if we repeat a command or two of us work at once.
6. A damaged page is reported, and never counted. That includes one that has gone back to an older
   version, with a good checksum.
7. A report is what we'd get by checking every seedling of the period against the outlines. Each
   belongs to exactly one row above `(total)`: the first area that holds it, or else `(elsewhere)`.
   Those rows add up to `(total)`, which agrees with `count`.
8. `list` names exactly the seedlings that `report` counts for the same area, status and period,
   each once.
9. `report` and `list` only read. If they meet a refusal or a damaged page, they print nothing on
   standard output.
10. A retag changes just one seedling's tag. That seedling keeps its position, day and status, no
    other seedling changes, and nor does any figure of a `count` or a `report`.
11. A survey row with a seedling's former tag, position and day, under their exact headings, never
    marks one planted elsewhere or on another day.
12. A sheet of outlines with no `ring` column, and a heading that differs from that only by capitals
    or surrounding white space, is refused whatever other columns it has. White space includes a tab
    and a UTF-8 no-break space.
13. A sheet's spare columns needn't be UTF-8, and whether two of them share a heading changes no
    command's answer, refusal or line number. A column that the command reads can't be repeated. For
    `survey`, that includes `latitude`, `longitude` and `day`.

Rules 5 and 6 stop where nothing in the file can tell:
- Damage is noticed when a page is read. A command that doesn't need that page answers rightly.
- Damage to a page's unused bytes, or stray bytes short of a page at the file's end, changes no
  answer and isn't reported.
- If the header goes back together with every newer page that a command reads, as when a backup is
  restored, the command sees the campaign as it was then, and not a mix of two moments.
- Versions count changes, and wrap around after 2^32. So a page from another campaign, or from a
  copy that has been changed separately, passes if its place and version match, and in the tree its
  box and totals. So does such a journal. The owner never mixes such copies. The checksums don't
  stop deliberate forgery.
- All that was saved before pages had versions is version 0. Until such a page is next written, an
  older copy of it can pass for it, and only `check` may notice. No such campaign is in use.

## Other rules
### Commands
- Any position on the globe and any day, even a future one, is accepted. An area can't cross the
  180th meridian, and a range that runs backward is refused.
- `init` succeeds again on an empty campaign of the same capacity, and refuses any other campaign.
- A `plant`, `mark`, `load`, `survey` or `retag` that succeeds makes a missing index, even if it's a
  repeat, but giving a seedling the tag that it has only reads. If a damaged page of the register
  stops the index from being made, the command says so on standard error, and does its own work.

### Sheets
- A survey's position and day are readable just if `load` would accept them, so not with spaces
  around them. A row that's refused for its former tag is refused even if it would change nothing.
- If a survey names a seedling twice, its last row wins. Each row that changes its status counts as
  recorded, even when the survey is repeated.
- A ring's label is compared byte for byte, needn't be UTF-8, and may be empty.
- A ring whose corners are all in one line is accepted, and holds just its edges.
- A sheet of outlines is refused for its first bad row, or else for its first ring that's too short.
- An area's name can't be empty, but may be only spaces. It's printed in quotes just if it has a
  comma, a quote, a CR or an LF.

### Pages
- An upper page considers every cut along a child's edge, and a box that's cut counts in both
  halves. If several balanced cuts force equally few splits, the evenest wins.
- A leaf considers the evenest cut on each axis. Among the balanced ones, the axes take turns.
- A seedling that lies on a cut goes to the north, the east or the later side.
- Pages are never merged or freed, so a forced split or a retag may leave an empty page for good.
- For a journal, a page is from a later change if its version is ahead by less than 2^31. A journal
  does replace a page that's damaged, or that the disk can't read.
