# Reviews

## 2027-01-08, at 71ab81b
One bug, of speed. No wrong answer, lost data or panic was found outside the gaps listed below.

### Bug: `report` and `list --area` take a minute or two for seedlings along a road
**Input.** The areas.csv that test/areas.sh makes, with 1,000 neighboring areas of 500 corners, and
a million seedlings in a belt 20 m wide that runs northeast for 150 km. They're tagged in order
along it, and were planted 20 at a time, on days spread over eight seasons.

    awk 'BEGIN {
      print "tag,latitude,longitude,day"; srand(1)
      for (i = 0; i < 1000000; i++) {
        if (i % 20 == 0)
          day = sprintf("%d-%02d-%02d", 2019 + int(8 * rand()), 5 + int(5 * rand()), 1 + int(30 * rand()))
        printf "%d,%.7f,%.7f,%s\n", i, 4.5 + i / 1e6 + rand() / 5000, 34.5 + i / 1e6 + rand() / 5000, day
      }
    }' > road.csv
    seedlings c init
    seedlings c load road.csv

**Right answer.** The ticket for these commands (621ac58) says of just this size that "either command
should take seconds, not minutes". README.md says about a second, or up to 11 s for seedlings loaded
from south to north. Its 54 s is for edges that span the campaign, which these don't.

**What it did.** The report's counts agree with the whole list, but:

| `seedlings c` … | Time |
|-|-|
| `list areas.csv --area '(elsewhere)'`, which lists nobody | 85 s |
| `list areas.csv --area w999`, an empty area far from the road | 67 s |
| `report areas.csv` | 59 s |
| `list areas.csv --area w82`, which lists 100,425 | 32 s |
| `list areas.csv`, which lists all of them | 0.4 s |

With the same rows shuffled before loading, the same report takes 0.7 s. With all the days in one
season, it takes 19 s. On a similar road with days all through eight years, it took 119 s, with
other jobs running.

### For the owner to decide
These follow the documents, or may be deliberate. Each was seen, and could hurt a user.

1. **A freed tag isn't free for a seedling with the same position and day.** This is the open
   question in NOTES.md. Where a plot shares one GPS reading, as in examples.jsonl, it's the
   ticket's own story: `plant 1071 9.2 38.7 2026-08-01`, then `retag 1071 1017`, and the sheet with
   the real 1071 at that reading is refused whole. The way round by a spare tag works, once for each
   spare tag and reading, but the refusal doesn't mention it. Without the retag, the real 1071
   passes as "already known", and the count is one short.
2. **An old survey marks the wrong seedling once a tag is reused.** Survey 1071 as died, retag it as
   1017, plant another 1071 elsewhere, and repeat the survey. It exits with 0, and `count` says that
   2 died. That's so even if the sheet has the first one's position and day. README.md says that
   every command is safe to repeat, and warns only of old plantings.
3. **Loading a corrected sheet before the retag counts the seedling twice, for good.** Load it as
   1071, correct the sheet to 1017 and load that. There are now 2, `retag 1071 1017` is refused, and
   neither can be removed. "Correct your sheets too" doesn't say that the retag has to come first.
4. **A column headed `Ring` is ignored as spare, so an area's rings are joined into one.** With the
   squares 9–10 N, 38–39 E and 9–10 N, 40–41 E as one area's parts, two seedlings between them were
   counted in it, with exit code 0. Any other column in the wrong case is refused as missing.
5. **Ditto marks in a spare column swallow rows.** Of four rows whose notes are `"`, `x`, `"` and
   `x`, the second and third are read as part of the first one's note. It prints "2 recorded" and
   exits with 0. That's valid CSV, and only a sheet typed by hand would have it.
6. **`boxes` piped into a command that writes hangs,** and keeps out all other writers, once its
   output fills the pipe. NOTES.md says so. `list` and `cascades` don't.

### What else was tried
- 60 random campaigns of 250 steps, against a separate model with exact arithmetic and a ray due
  north: loads, surveys, retags, counts, reports, lists and `check`. They had capacities from 8 up,
  shared positions, the globe's edges, the years 0 and 9999, and tags up to 2^63. A refused retag
  left the file's bytes as they were.
- Sheets with byte-order marks, bare CRs, stray quotes, short rows, odd numbers and dates, and names
  with Amharic, line breaks, control characters or a leading dash. Wrong and negative arguments.
- A million seedlings in 11 other layouts and orders, against 1,000 areas, 100,000 plots and one
  outline of 500,000 corners. No command took over about 9 s.
- A kill while an 89 MB journal was being copied, a file cut short, and every mix of the 11 pages
  from before and after a retag. Each gave the right answer or exit code 4, or else the old answer
  when the header had gone back too, as NOTES.md allows.
- 80 retags at once that competed for two tags, a linked folder, a linked `pages` (refused), `list`
  piped into `load` and `survey`, full or closed output, and a campaign from the build before retags.

## 2027-01-08, a second review, at 25d3220
One new bug, a small one, and more cases of the slowness above, which is still there. No wrong
count, lost data or panic was found outside the gaps listed below.

### The slowness above needs no road, and can be worse
**Input.** The same areas.csv and the same awk program, with one of these for its `printf`. The first
is a road due east. The second fills every area evenly, from a sheet that's sorted by area.

    printf "%d,5,%.7f,%s\n", i, 34.5 + i / 1e6, day
    printf "%d,%.7f,%.7f,%s\n", i, 4 + .249 * (int(i / 40000) + rand()), 34 + .2 * (int(i / 1000) % 40 + rand()), day

**Right answer.** Seconds, as above.

**What it did.** The reports' counts agree with the whole lists. The reports were timed alone, and
the lists beside other jobs.

| `seedlings c` … | Road due east | Sorted by area |
|-|-|-|
| `report areas.csv` | 151 s | 16 s |
| `list areas.csv --area '(elsewhere)'` | 155 s | 21 s |
| `list areas.csv` | 0.4 s | 0.7 s |

### Bug: two spare columns with different names are refused as having the same name
**Input.** A sheet whose spare columns are headed "name" and "kind" in Arabic, in Windows-1256.

    printf 'tag,latitude,longitude,day,\307\323\343,\344\346\332\n1,9,38,2026-07-01,a,b\n' > sheet.csv
    seedlings c init
    seedlings c load sheet.csv

**Right answer.** "1 recorded, 0 already known". README.md says that spare columns are ignored, and
NOTES.md that they needn't be UTF-8. These two names have no byte in common.

**What it did.** It exits with 1: "two columns have the same name, on line 1". So does `survey`.
`report` accepts the same headings, and `load` accepts the sheet once it's converted to UTF-8.

### For the owner to decide
These are besides the six above. Each was seen, and could hurt a user.

1. **A sheet that's cut short can plant a seedling in the wrong place, for good.** With the columns
   `tag,day,latitude,longitude`, a last row cut from `…,38.7636` to `…,3` is recorded at longitude 3,
   with exit code 0. The complete sheet is then refused, since that tag is taken. CSV needn't end in
   a line break, so the cut one is valid. With `day` last, it's refused.
2. **One damaged page of a history stops planting, and nothing mends it.** With a bit flipped in the
   record of retags, `plant` of a new tag exits with 4. With one in the last page of the splits, so
   does a `load` that splits a page. Every seedling is intact. The way out is to `list` into a new
   campaign, which no document says, and which forgets the old tags.
3. **`load` drops a `status` column without a word.** So a campaign that's rebuilt by loading a `list`
   is all unchecked, until the same sheet is given to `survey`. README.md's example does both.
4. **Readers that come later keep a writer out.** While two shells each repeated a report on a million
   seedlings for 40 s, a `mark` waited 39 s, until both had stopped. NOTES.md says that a writer waits
   "for all others, however long", but not that it can be overtaken.
5. **Restoring a backup during a write spoils the restored campaign.** With `cp` over `pages` during a
   `load`, that printed "1000000 recorded" and exited with 0, and `check` then exited with 4. With
   `mv`, the load exited with 3, and left a journal that's refused as damaged. No document says to
   stop all commands first.
6. **Two more of README.md's figures aren't the worst case.** A million seedlings on one diagonal took
   533 MB when their days rose along it, and 791 MB when planted from both ends, against its 395 MB.
   A site of 301 read 3 to 4 MB in the campaign sorted by area, and up to 16 MB on a road, against
   its "about 2 MB or less".

### What else was tried
- 12 campaigns of 900 plantings, whose cascades were replayed by a separate model from what `boxes`
  and `cascades` print. In all 535 overflows of an upper page, no balanced cut forced fewer splits,
  including those between edges. Boxes covered their parents exactly, and each had the right number
  planted at the end.
- 3,240 runs of the built program, each with one real file call failed (EIO, ENOSPC, EINTR, EACCES)
  or killed by strace: `init`, `load`, `retag`, and `mark` and `list` over a half-copied journal.
  Each was all or nothing, and right after a repeat.
- Campaigns from the builds before versions, the index and retags, with a million seedlings or with
  a journal left by a kill. All opened, retagged and listed rightly. The old builds then refused the
  ones that were tried, and left their bytes alone.
- 17 layouts and orders, such as spirals, grids, rings and crews side by side, with a million
  seedlings, and with 30,000 at capacity 8. Each loaded in under 4 s, and passed `check`.
- One area of 1,000 rings, sheets from pipes and links, two sheets joined, folders with odd names,
  one campaign inside another, and a folder renamed during a load.
- Two small things: a DIR that ends in `/.` exits with 3, and a repeated option, such as `--area`,
  keeps only its last value.
