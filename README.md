# Seedling Counts by Area

A storage engine for a planting campaign, and a command that drives it. Record each seedling's
position and planting day, mark whether it survived, and get the counts for any rectangle and
period. It's written in Stet.

## Running it

    stet build
    cp tmp/main tmp/seedlings && cd tmp

    ./seedlings entoto init
    ./seedlings entoto plant 1 9.0872 38.7636 2026-07-17
    ./seedlings entoto mark 1 survived

    printf '%s\n' tag,latitude,longitude,day,status \
      2,9.0875,38.7641,2026-07-17,died 3,11.5936,37.3908,2026-07-29,survived > sheet.csv
    ./seedlings entoto load sheet.csv
    ./seedlings entoto survey sheet.csv

    ./seedlings entoto count --south 9 --north 9.1 --west 38.7 --east 38.8 --to 2026-07-31
    # 2 planted, 1 survived, 1 died, 0 unchecked

| `seedlings DIR` … | |
|-|-|
| `init [--capacity N]` | Starts a campaign. With a capacity as low as 8, you can soon see cascades. |
| `plant TAG LATITUDE LONGITUDE DAY` | Records a seedling, under a whole number that you choose. |
| `mark TAG STATUS` | Marks it `survived`, `died` or `unchecked`, in place of any earlier mark. |
| `load FILE`, `survey FILE` | Plant or mark all of a CSV file's rows, or none. Spare columns are ignored. |
| `count` | Takes any of `--south --north --west --east --from --to`. Edges are included. |
| `show TAG` | Prints one seedling. |
| `boxes`, `cascades` | Print the tree with its totals, and each split with those that it forced. |
| `check` | Reads every page, and compares the totals with every seedling. |

Degrees have up to seven decimal places, and days are Gregorian. Every command is safe to repeat.
The exit code is 1 for a refused tag or sheet, 2 for a wrong argument, 3 for a failed file operation
and 4 for damaged data. After a 3, the change may or may not have been saved, so run it again.

## How it works

`DIR/pages` holds checksummed pages of 4 KB: the K-D-B tree, a register of seedlings by tag, and the
history of splits. A full page is cut in two, which may overfill its parent, and which splits every
box below that the cut goes through. Of the cuts that leave neither half over two thirds of the
entries, or else come closest to that, the engine takes one that forces the fewest splits. A command
saves all of its changed pages in `DIR/journal` before it overwrites any, so a kill can't leave half
a cascade. Never delete that file: the next command that writes finishes its work and removes it.

To read the code, start at src/campaign.stet, and then src/tree_editor.stet for the cascade.

A million seedlings take about 2 s to load, and 150 MB of disk, or 370 MB if they all lie along one
diagonal line. A wide count then takes about 30 ms. A sheet is held in memory until it's saved, at
300 MB for a million rows, and `check` needs 65 MB for a million seedlings.

## What's proved, and what's only tested

**Proved**
- On every upper page that's made, changed or accepted from the disk, the child boxes cover the
  page's box exactly, with no overlap.
- The chosen cut is balanced, and no balanced candidate forces fewer splits, going by each
  candidate's figures. Listing the candidates and working out their figures is only tested.
- A count matches checking every seedling, provided that the root's totals and the pages that it
  reads are right.
- Splitting a leaf changes no count, and splitting an upper page loses no child. A planting or a
  mark changes a leaf's counts in just the areas that hold the seedling.
- A commit overwrites no page until its journal is saved, and removes the journal only after the
  pages are synced.

**Checked on every read:** a page's checksum, and that a page of the tree has the box and the totals
that its parent gives it. Only `check` compares the tree with the register.

**Only tested**
- That the totals stay right on every level through cascades, that the register finds each tag, and
  that arguments and sheets are read rightly. These are compared with plain lists, and with awk on a
  million seedlings.
- That a command is all or nothing. It's tried with a simulated kill, power cut and disk failure at
  each file operation, and with real kills.
- That commands which run at once act as if they took turns.
