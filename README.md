# Seedling Counts by Area

This program keeps the records of a tree-planting campaign. Coordinators record each seedling's
position and planting day, and later mark whether it survived. It then says how many were planted
and how many survived, in any rectangle or named area, and for any period. It's a command with its
own storage engine, written in Stet, and it keeps each campaign in a folder.

## A first campaign

Build the program, and go to a folder where you can try it.

    stet build
    cp tmp/main tmp/seedlings && cd tmp

Start a campaign in the folder `entoto`. Each seedling has a *tag*, a whole number that you choose.
Plant one by hand, and then two more from a *sheet*, which is a CSV file with a row of headings. The
lines that start with `#` show what's printed.

    ./seedlings entoto init
    ./seedlings entoto plant 1 9.0872 38.7636 2026-07-17
    printf '%s\n' tag,latitude,longitude,day \
      2,9.0875,38.7641,2026-07-17 3,11.5936,37.3908,2026-07-29 > planted.csv
    ./seedlings entoto load planted.csv
    # 2 recorded, 0 already known

Some months later, record which of them survived. That too can be done by hand or from a sheet.

    ./seedlings entoto mark 1 survived
    printf '%s\n' tag,status 2,died 3,survived > survey.csv
    ./seedlings entoto survey survey.csv
    # 2 recorded, 0 already known

Count the seedlings that were planted in a rectangle, up to the end of July.

    ./seedlings entoto count --south 9 --north 9.1 --west 38.7 --east 38.8 --to 2026-07-31
    # 2 planted, 1 survived, 1 died, 0 unchecked

For a report, give the corners of each area in a sheet. A list names the seedlings behind a figure.

    printf '%s\n' area,latitude,longitude Entoto,9,38.7 Entoto,9.2,38.75 Entoto,9,38.9 > areas.csv
    ./seedlings entoto report areas.csv
    # area,planted,survived,died,unchecked,survival
    # Entoto,2,1,1,0,50.0
    # (elsewhere),1,1,0,0,100.0
    # (total),3,2,1,0,66.7

    ./seedlings entoto list areas.csv --area Entoto --status died
    # tag,latitude,longitude,day,status,area
    # 2,9.0875,38.7641,2026-07-17,died,Entoto

## Commands

| `seedlings DIR` … | What it does |
|-|-|
| `init [--capacity N]` | Starts a campaign. With a capacity as low as 8, you can soon see pages split. |
| `plant TAG LATITUDE LONGITUDE DAY` | Records a seedling. |
| `mark TAG STATUS` | Marks it `survived`, `died` or `unchecked`, in place of any earlier mark. |
| `retag OLD NEW` | Gives the seedling with the tag OLD the tag NEW, unless another has that. |
| `load FILE`, `survey FILE` | Plant or mark all of a sheet's rows, or none. |
| `count` | Counts within any of `--south --north --west --east --from --to`. Edges are included. |
| `report FILE` | Counts by the outlines in a sheet. It takes `--from` and `--to`. |
| `list FILE` | Prints those seedlings by tag, as a sheet. It also takes `--area` and `--status`. |
| `show TAG` | Prints one seedling. |
| `boxes`, `cascades` | Print the tree with its totals, and each split with those that it forced. |
| `check` | Reads every page, and compares the totals and the index with every seedling. |

Degrees have up to seven decimal places, and days are Gregorian. No option may be given twice.

### Exit codes

The exit code is 1 for a refused tag or sheet, 2 for a wrong argument, 3 for a failed file operation
and 4 for damaged data. After a 3, the change may or may not have been saved, so run it again before
making any other. If the output can't be written, the code is 101, or 141 for a closed pipe, and any
change stays saved.

## Sheets

| Command | The columns that it needs | The columns that it may use |
|-|-|-|
| `load` | `tag`, `latitude`, `longitude`, `day` | |
| `survey` | `tag`, `status` | `latitude`, `longitude`, `day` |
| `report`, `list` | `area`, `latitude`, `longitude` | `ring` |

Columns may come in any order, and their headings are matched exactly. Any other column is *spare*,
and is ignored.

### Outlines of areas

A sheet of outlines has a row for each corner. Rows with the same area and ring are joined in order
by straight edges, the last to the first, and need three different corners. You only need `ring` if
an area has holes or separate parts. A sheet without it is refused if a heading differs from `ring`
only by capitals or surrounding spaces. Any other heading is spare, even `rings` or `part`.

An area holds its edges, and any position from which a ray crosses them an odd number of times. A
seedling belongs to the first area that holds it, or else to `(elsewhere)`. Survival is the
percentage of the checked seedlings that survived, with halves rounded up.

An area's name is any UTF-8 text but `(elsewhere)` and `(total)`, and is matched exactly. Write
`--area=NAME` if it starts with a dash.

## Correcting a tag

A retag frees the old tag for another seedling. So a repeated retag is refused, even after an exit
code of 3 that saved it, and `show NEW` says whether it's done. `cascades` goes on printing each tag
as it was when the split happened.

### Old plantings

After a retag, correct your sheets too. A planting with the old tag and the retagged seedling's very
position and day is refused, since it would count that seedling twice. If it really is another one,
plant it under a spare tag and retag it.

### Old surveys

A survey is refused if a row has a seedling's former tag with its very `latitude`, `longitude` and
`day`, unless the tag's present holder has those as well. Every other row goes by its tag alone,
even if its position or day is missing, blank, unreadable or different, and so do `mark` and
`retag`. So those aren't safe to repeat once the tag has passed to another seedling.

Only those three exact headings guard against an old survey. A column headed `Latitude`, `Longitude`
or `Day` is spare, and doesn't get the survey refused. Without all three exact headings, its rows go
by their tags alone.

## Limits to know about

### Mistakes that aren't caught

A seedling can't be removed, and its position and day can't be corrected, so take care with these.

- **Retag before you load a corrected sheet.** Otherwise the seedling is recorded twice, for good.
- **A sheet that's cut short in its last number can plant a seedling in the wrong place.** A last
  row that ends in `,3` in place of `,38.7636` is still valid.
- **Ditto marks (`"`) in a spare column can swallow rows.** CSV reads all that lies between two of
  them as one cell, so compare the number recorded with the number that you expect.
- **`load` ignores a `status` column.** Give the same sheet to `survey` to record the statuses.
- **A heading that isn't UTF-8 is always spare,** even `ring` followed by a Windows-1252 no-break
  space. Such a sheet isn't refused, and each area's rings are joined into one.

### Looking after a campaign

- **Stop all commands before you restore a backup.** One that's still writing can spoil it.
- **Never delete `DIR/journal`.** The next command that writes finishes its work and removes it.
- **A writer can be kept waiting.** Commands that only read run side by side, and one that writes
  waits for all others, however long. That includes readers that start after it, and a `boxes` whose
  output nobody reads.
- **A DIR that ends in `/.` exits with 3.** Leave that ending off.
- **A damaged page in the history of splits or of retags can stop planting,** and nothing mends it.
  The way out is to `list` the seedlings, and then `load` and `survey` that list into a new
  campaign, as below. The new campaign forgets former tags, so it won't refuse an old sheet.

```
echo area,latitude,longitude > no-areas.csv
./seedlings entoto list no-areas.csv > all.csv
./seedlings rebuilt init
./seedlings rebuilt load all.csv
./seedlings rebuilt survey all.csv
```

## How it works

The file `DIR/pages` is made of checksummed pages of 4 KB. Its first page, the *header*, says where
to find the rest:

- The *tree* is a K-D-B tree. It divides positions and days into boxes that never overlap. Each box
  has a page, and an upper page has the smaller boxes inside its own, with their totals.
- The *register* has every seedling by its tag.
- The *index* has every tag by its position.
- Two *histories* have every split and every retag.

A full page of the tree is cut in two. That may overfill its parent, and it splits every box below
that the cut goes through, which together make a *cascade*. A cut is *balanced* if it leaves neither
half with over two thirds of the entries, or else comes closest to that. Of the balanced cuts, the
engine takes one that forces the fewest splits. A command saves all of its changed pages in
`DIR/journal` before it overwrites any, so a kill can't leave half a cascade.

Each page has a version, the number of the change that last wrote it, and whatever points to the
page names that too. A campaign from before versions, the index or retags still opens, but once it
has been changed, the older program reports it as damaged.

A report narrows the outlines to each box on its way down the tree, unless reading the box would be
quicker, and uses a box's totals once it sees that no border goes through it. The seedlings of the
other leaves are given their areas all together, by where they stand. `list --area` finds the area's
positions in the same way, and then their tags in the index. A campaign gets that from the first
command that writes once it has 64 pages. Until then, and without `--area`, `list` reads the whole
register.

### Reading the code

| To read about | Start at |
|-|-|
| The commands and their messages | src/main.stet |
| Changing a campaign, and reading one | src/campaign.stet, src/snapshot.stet |
| The cascade | src/tree_editor.stet |
| Pages, versions and the journal | src/page_file.stet, src/header.stet |
| Sheets | src/sheets.stet, src/field_sheet.stet, src/area_sheet.stet |
| Reports and lists | src/breakdown.stet, src/listing.stet, src/placing.stet |

`stet doc FILE --code` prints a file without its proofs. A module's tests are beside it, the tests
of whole commands are in src/main.tests and src/commands/, and the scripts in test/ try the built
program. To check everything, run `stet prove --thorough` and `stet test --thorough --scripts`.
NOTES.md has the rules that must always hold.

### Speed and size

These figures are for a million seedlings, planted 20 at a time on days scattered over eight
seasons, and a grid of 1,000 neighboring areas of 500 corners. A small site has about 300 seedlings.

| Layout, in order of loading | Disk | `report` | `list` | `list --area` | A small site reads |
|-|-|-|-|-|-|
| At random over all the areas | 140 MB | 0.9 s | 0.9 s | 0.2 to 0.9 s | 0.3 to 2 MB |
| Filling each area in turn | 170 MB | 0.9 s | 1 s | 0.4 to 1 s | 3.5 MB |
| Along a road northeast, for 150 km | 205 MB | 0.8 s | 0.7 s | 0.6 to 0.9 s | 8.5 MB |
| Along a road due east, for 110 km | 175 MB | 0.8 s | 0.7 s | 0.5 to 0.9 s | 8 MB |

The slowest `--area` is `(elsewhere)`. A report for a period also reads what `count` does for it.
Other outlines can take longer: up to 30 s on the random layout when every edge spanned the whole
campaign, and up to 25 s on the roads with 100,000 plots.

The random layout takes about 2 s to load, and a wide count then takes about 30 ms. A sheet is held
in memory until it's saved, at 350 MB for a million rows. `check` needs 80 MB, and `report` and
`list` 155 MB. A retag takes under 10 ms, or 30 ms if all million share one position. A million on
one exact diagonal line took from 395 to 790 MB of disk, depending on their days and order.

## What's proved, and what's only tested

Stet's compiler checks each proof for every possible input, while a test tries only some. Most of
the proofs here are about one command's work in memory. They suppose that the tree which it starts
from is *sound*, meaning that each upper page has the true boxes and totals of what's below it. They
say that an answer is right if one is given. They don't rule out a wrong refusal, a false report of
damage, a crash or a long wait.

### Proved

**Counts, reports and lists**
- A count is what you'd get by checking every seedling in the tree.
- Each row of a report is what you'd get by checking every seedling in the tree against the
  outlines, with exact arithmetic and a ray due east. The rows add up to the total, which is the
  period's count. Survival is rounded to the nearest tenth, with halves rounded up.
- Of the seedlings that a list has fetched, it keeps just those of its period, area and status. It
  puts them in the order of their tags, and gives each the area that a report would. With `--area`,
  it misses no position where that area has a seedling. Fetching the seedlings is only tested.
- `report` and `list` write to no file, and print nothing on standard output if they fail.

**Planting, marking and retagging**

These go by what the register and the history of retags say of a tag. That they say the right thing
is only tested.
- A planting adds one seedling to every count that should include it, and changes no other count. A
  mark moves one seedling from its old status to the new.
- A planting or a mark is skipped only if the register has it already. Otherwise it's given to both
  the tree and the register.
- A planting isn't counted if its tag is in use, or if a seedling with that position and day gave
  the tag up.
- A mark that comes with a seedling's former tag, position and day never changes one that was
  planted elsewhere or on another day. Reading those from a survey's row is only tested.
- A retag changes no box or total of the tree, which is all that counts and reports go by. It asks
  the register to remove just the old tag, and to add that seedling, with the same position, day and
  status, under a tag that's free.

**Boxes and splits**
- The boxes on an upper page cover that page's own box exactly, with no overlap. That's so whenever
  a page is made, changed or accepted from the disk.
- A new tree is sound, and stays sound after a planting or a mark, however far the splits cascade.
- When a full page is split, the chosen cut is balanced, and leaves both halves smaller than the
  page was. No other balanced cut that was considered would force fewer splits below. Making the cut
  forces just as many splits, and leaves as many entries in each half, as were reckoned.

**Saving**
- No command saves a cascade that failed partway.
- A change hands over every page of the tree and the register that it changed for saving, and leaves
  a header that names the new tree, register, index and histories.
- A save puts all of the pages that it's given in the journal, writes each in its place in the file,
  waits until they're on the disk, and only then removes the journal. Apart from `init`, nothing
  writes in any other way.
- A page that's read back unchanged is accepted by its checksum. It never passes for another version
  of itself, and a blank page never passes.

### Checked on every read

Each page has to have the right checksum, and to be the version that its parent names. A page of the
tree also has to have the box and the totals that its parent gives it. So a page that has gone back
to an older version is refused, whatever its kind. An old header is caught by the top of the tree or
the length of file that it names. A journal has to fit the header and the file's length, and may
replace no page of a later change. Only `check` reads every page, and compares the tree and the
index with the register. NOTES.md says what can't be noticed.

### Only tested

**Answers**
- Arguments and sheets are read and passed on rightly, and counts, reports, lists and splits are
  printed rightly. They're compared with plain lists, and with awk on a million seedlings.
- A list fetches each of its seedlings once, and so names exactly those that a report counts.
- A ray in another direction gives the same areas.

**Tags**
- The register finds each tag, so no seedling is planted twice.
- A retag is carried out in the register and the index, and changes no other seedling.
- The history finds each retag, so no seedling is planted again under its old tag, and no old survey
  marks another.

**Boxes and splits**
- An upper page has no better cut than those that were considered.
- Every page that overflows is split, every split is in the history, and a full page fits in 4 KB.

**Saving and damage**
- The next command reads the tree as this one left it, so counts stay right once a planting, a mark
  or a retag is saved. It isn't proved that the parts of the file keep off each other's pages, or
  that whatever points to a page names the right version.
- A command is all or nothing. It's tried with a simulated kill, power cut and disk failure at each
  file operation, and with real kills. The journal also has to mend any mix of lost, torn, blank and
  garbled pages.
- Commands that run at once act as if they took turns.
- Damage is noticed. Each page in turn has a bit flipped, and is put back to an older version, whole
  or in half. Random sets of pages are put back together too, and an old journal is tried amid other
  damage.

**Speed**
- A report or a list of a small site reads few pages.
- Reports and lists are quick whatever the order of loading. Seven ordered layouts of a million
  seedlings are timed.
