# Seedling Counts by Area

A storage engine for a planting campaign, and a command that drives it. Record each seedling's
position and planting day, mark whether it survived, and get the counts for any rectangle or
named outline, and any period. It's written in Stet.

## Running it

    stet build
    cp tmp/main tmp/seedlings && cd tmp

    ./seedlings entoto init
    ./seedlings entoto plant 1 9.0872 38.7636 2026-07-17
    ./seedlings entoto mark 1 survived

    printf '%s\n' tag,latitude,longitude,day,status \
      2,9.0875,38.7641,2026-07-17,died 3,11.5936,37.3908,2026-07-29,survived > sheet.csv
    ./seedlings entoto load sheet.csv
    ./seedlings entoto survey sheet.csv

    ./seedlings entoto count --south 9 --north 9.1 --west 38.7 --east 38.8 --to 2026-07-31
    # 2 planted, 1 survived, 1 died, 0 unchecked

    printf '%s\n' area,latitude,longitude Entoto,9,38.7 Entoto,9.2,38.75 Entoto,9,38.9 > areas.csv
    ./seedlings entoto report areas.csv
    # area,planted,survived,died,unchecked,survival
    # Entoto,2,1,1,0,50.0
    # (elsewhere),1,1,0,0,100.0
    # (total),3,2,1,0,66.7

    ./seedlings entoto list areas.csv --area Entoto --status died
    # tag,latitude,longitude,day,status,area
    # 2,9.0875,38.7641,2026-07-17,died,Entoto

| `seedlings DIR` … | |
|-|-|
| `init [--capacity N]` | Starts a campaign. With a capacity as low as 8, you can soon see cascades. |
| `plant TAG LATITUDE LONGITUDE DAY` | Records a seedling, under a whole number that you choose. |
| `mark TAG STATUS` | Marks it `survived`, `died` or `unchecked`, in place of any earlier mark. |
| `retag OLD NEW` | Gives the seedling with the tag OLD the tag NEW, unless another has that. |
| `load FILE`, `survey FILE` | Plant or mark all of a CSV file's rows, or none. Spare columns are ignored. |
| `count` | Takes any of `--south --north --west --east --from --to`. Edges are included. |
| `report FILE` | Counts by the outlines in a CSV file. Takes `--from` and `--to`. |
| `list FILE` | Prints those seedlings by tag, as a sheet. Also takes `--area` and `--status`. |
| `show TAG` | Prints one seedling. |
| `boxes`, `cascades` | Print the tree with its totals, and each split with those that it forced. |
| `check` | Reads every page, and compares the totals and the index with every seedling. |

Degrees have up to seven decimal places, and days are Gregorian. No option may be given twice.

The exit code is 1 for a refused tag or sheet, 2 for a wrong argument, 3 for a failed file operation
and 4 for damaged data. After a 3, the change may or may not have been saved, so run it again before
making any other. If the output can't be written, the code is 101, or 141 for a closed pipe, and any
change stays saved.

A retag frees the old tag for another seedling. So a repeated retag is refused, even after a 3 that
saved it, and `show NEW` says whether it's done. Correct your sheets too: a planting with the old
tag and the retagged seedling's very position and day is refused, since it would count that seedling
twice. If it really is another one, plant it under a spare tag and retag it.

A survey is refused too if a row has a seedling's former tag with its very `latitude`, `longitude`
and `day`, unless the tag's present holder has those as well. Every other row goes by its tag alone,
even if its position or day is missing, blank, unreadable or different, and so do `mark` and
`retag`. So those aren't safe to repeat once the tag has passed to another seedling.

Only those three exact headings guard against an old survey. A column headed `Latitude`, `Longitude`
or `Day` is spare, and doesn't get the survey refused. Without all three exact headings, its rows go
by their tags alone.

A sheet of outlines has a row for each corner, with `area`, `latitude`, `longitude` and, for holes
or separate parts, `ring`. A sheet without `ring` is refused if a heading differs from that only by
capitals or surrounding spaces. Any other heading is spare, even `rings` or `part`.

Rows with the same area and ring are joined in order by straight edges, the last to the first, and
need three different corners. An area holds its edges, and any position from which a ray crosses
them an odd number of times. A seedling belongs to the first area that holds it, or else to
`(elsewhere)`. Survival is the percentage of the checked that survived, with halves rounded up.
Names are any UTF-8 but `(elsewhere)` and `(total)`, and are matched exactly. Write `--area=NAME` if
one starts with a dash.

## How it works

`DIR/pages` holds checksummed pages of 4 KB: the K-D-B tree, a register of seedlings by tag, an
index of tags by position, and the histories of splits and of retags. A full page is cut in two,
which may overfill its parent, and which splits every box below that the cut goes through. Of the
cuts that leave neither half over two thirds of the entries, or else come closest to that, the
engine takes one that forces the fewest splits. A command saves all of its changed pages in
`DIR/journal` before it overwrites any, so a kill can't leave half a cascade. Never delete that
file: the next command that writes finishes its work and removes it.

Each page has a version, the number of the change that last wrote it, and whatever points to the
page names that too. A campaign from before versions, the index or retags still opens, but once it
has been changed, the older program reports it as damaged.

A report narrows the outlines to each box on its way down the tree, unless reading the box would be
quicker, and uses a box's totals once it sees that no border goes through it. The seedlings of the
other leaves are given their areas all together, by where they stand. `list --area` finds the area's
positions in the same way, and then their tags in the index. A campaign gets that from the first
command that writes once it has 64 pages. Until then, and without `--area`, `list` reads the whole
register.

To read the code, start at src/campaign.stet, and then src/tree_editor.stet for the cascade.
`stet doc src/tree_editor.stet --code` prints that without its proofs. For outlines, start at
src/breakdown.stet, src/listing.stet and src/placing.stet.

These figures are for a million seedlings, planted 20 at a time on days scattered over eight
seasons, and a grid of 1,000 neighboring areas of 500 corners. A small site has about 300 seedlings.

| Layout, in order of loading | Disk | `report` | `list` | `list --area` | A small site reads |
|-|-|-|-|-|-|
| At random over all the areas | 140 MB | 0.9 s | 0.9 s | 0.2 to 0.9 s | 0.3 to 2 MB |
| Filling each area in turn | 170 MB | 0.9 s | 1 s | 0.4 to 1 s | 3.5 MB |
| Along a road northeast, for 150 km | 205 MB | 0.8 s | 0.7 s | 0.6 to 0.9 s | 8.5 MB |
| Along a road due east, for 110 km | 175 MB | 0.8 s | 0.7 s | 0.5 to 0.9 s | 8 MB |

The slowest `--area` is `(elsewhere)`. A report for a period also reads what `count` does for it.
Other outlines can take longer: up to 30 s on the random layout when every edge spanned the whole
campaign, and up to 25 s on the roads with 100,000 plots.

The random layout takes about 2 s to load, and a wide count then takes about 30 ms. A sheet is held
in memory until it's saved, at 350 MB for a million rows. `check` needs 80 MB, and `report` and
`list` 155 MB. A retag takes under 10 ms, or 30 ms if all million share one position. A million on
one exact diagonal line took from 395 to 790 MB of disk, depending on their days and order.

## What's proved, and what's only tested

Most of the proofs are about one command's work in memory. They suppose that the tree which it reads
is *sound*: each upper page has its children's true boxes, and the true totals of the seedlings below
them (src/soundness.stet). They say that an answer is right if one is given. They don't rule out a
wrong refusal, a false report of damage, a panic or a long wait.

**Proved**
- Child boxes cover their parent exactly, with no overlap, on every upper page that's made, changed
  or accepted from the disk.
- A new tree is sound, and stays sound after a planting or a mark, however far the splits cascade.
- A planting adds one seedling to the areas that hold it, and changes no other count. A mark moves
  one from its old status to the new, going by the position and status in the register.
- A planting or a mark is skipped only if the register says that it has it already. Otherwise it's
  given to both the tree and the register.
- A mark that comes with a position and a day changes a seedling planted elsewhere, or on another
  day, only if the history of retags says that no seedling gave up that tag at that position and day.
- A retag changes no box or total of the tree, which is all that counts and reports go by. It asks
  the register to remove just the old tag, and to add that seedling, with the same position, day and
  status, under a tag that the register says is free.
- A count matches checking every seedling in the tree.
- Each row of a report matches checking every seedling in the tree against the outlines, by exact
  arithmetic and a ray due east (src/holding.stet). The rows add up to the total, which is the
  period's count. Survival is rounded to the nearest tenth, halves up.
- A list fetches seedlings from the register, and keeps just those of its period, area and status.
  It puts them in the order of their tags, and gives each the area that a report would. With
  `--area`, the search of the tree misses no position where that area has a seedling.
- `report` and `list` write to no file, and print nothing on standard output if they fail.
- When a full page is split, the chosen cut is balanced, and leaves both halves smaller than the
  page was. No other balanced cut that was considered would force fewer splits below. Making the cut
  forces just as many splits, and leaves as many entries in each half, as were reckoned.
- No command saves a cascade that failed partway.
- A save puts all of the pages that it's given in the journal, writes each in its place in the file,
  syncs them, and only then removes the journal. Apart from `init`, nothing writes in any other way.
- A page that's read back unchanged passes its check. It never passes as another version, and a
  blank page never passes.

**Checked on every read:** a page's checksum, that it's the version that its parent names, and that
a page of the tree has the box and the totals that its parent gives it. So a page that has gone back
to an older version is refused, whatever its kind. An old header is caught by the root or the length
that it names. A journal has to fit the header and the file's length, and may replace no page of a
later change. Only `check` reads every page, and compares the tree and the index with the register.
NOTES.md says what can't be noticed.

**Only tested**
- That the next command reads the tree as this one left it, so that counts stay right once a
  planting, a mark or a retag is saved. It's proved that the changed pages of the tree and the
  register are put up for saving, under a header that names the new roots. It isn't proved that the
  register, the index and the histories keep off the tree's pages and each other's, or that each
  link names the right version.
- That the register finds each tag, and so that no seedling is planted twice. It's only proved that
  a tag which it finds isn't planted again.
- That the register and the index carry out a retag, and change no other seedling.
- That the history of retags finds each one, and so that no seedling is planted again under its old
  tag, and no old survey marks another. It's only proved that a planting or a mark which it finds
  isn't recorded.
- That the register and the index give a list each of its seedlings once, and so that it names
  exactly those that a report counts.
- That a ray in another direction gives the same areas, and that a small site takes few pages.
- That reports and lists are quick whatever the order of loading. Seven ordered layouts of a million
  seedlings are timed.
- That arguments and sheets are read and passed on rightly, and that counts, reports, lists and the
  history are printed rightly. These are compared with plain lists, and with awk on a million
  seedlings.
- That an upper page has no better cut than those that were considered.
- That every page that overflows is split, and every split is in the history.
- That a full page fits in 4 KB.
- That a command is all or nothing. It's tried with a simulated kill, power cut and disk failure at
  each file operation, and with real kills. The journal also has to mend any mix of lost, torn,
  blank and garbled pages.
- That commands which run at once act as if they took turns.
- That damage is noticed. Each page in turn has a bit flipped, and is put back to an older version,
  whole or in half. Random sets of pages are put back together too, and an old journal is tried
  amid other damage.
