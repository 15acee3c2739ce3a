# Reviews

## 2027-01-08, at 71ab81b
One bug, of speed. No wrong answer, lost data or panic was found outside the gaps listed below.

### Bug: `report` and `list --area` take a minute or two for seedlings along a road
**Input.** The areas.csv that test/areas.sh makes, with 1,000 neighboring areas of 500 corners, and
a million seedlings in a belt 20 m wide that runs northeast for 150 km. They're tagged in order
along it, and were planted 20 at a time, on days spread over eight seasons.

    awk 'BEGIN {
      print "tag,latitude,longitude,day"; srand(1)
      for (i = 0; i < 1000000; i++) {
        if (i % 20 == 0)
          day = sprintf("%d-%02d-%02d", 2019 + int(8 * rand()), 5 + int(5 * rand()), 1 + int(30 * rand()))
        printf "%d,%.7f,%.7f,%s\n", i, 4.5 + i / 1e6 + rand() / 5000, 34.5 + i / 1e6 + rand() / 5000, day
      }
    }' > road.csv
    seedlings c init
    seedlings c load road.csv

**Right answer.** The ticket for these commands (621ac58) says of just this size that "either command
should take seconds, not minutes". README.md says about a second, or up to 11 s for seedlings loaded
from south to north. Its 54 s is for edges that span the campaign, which these don't.

**What it did.** The report's counts agree with the whole list, but:

| `seedlings c` … | Time |
|-|-|
| `list areas.csv --area '(elsewhere)'`, which lists nobody | 85 s |
| `list areas.csv --area w999`, an empty area far from the road | 67 s |
| `report areas.csv` | 59 s |
| `list areas.csv --area w82`, which lists 100,425 | 32 s |
| `list areas.csv`, which lists all of them | 0.4 s |

With the same rows shuffled before loading, the same report takes 0.7 s. With all the days in one
season, it takes 19 s. On a similar road with days all through eight years, it took 119 s, with
other jobs running.

### For the owner to decide
These follow the documents, or may be deliberate. Each was seen, and could hurt a user.

1. **A freed tag isn't free for a seedling with the same position and day.** This is the open
   question in NOTES.md. Where a plot shares one GPS reading, as in examples.jsonl, it's the
   ticket's own story: `plant 1071 9.2 38.7 2026-08-01`, then `retag 1071 1017`, and the sheet with
   the real 1071 at that reading is refused whole. The way round by a spare tag works, once for each
   spare tag and reading, but the refusal doesn't mention it. Without the retag, the real 1071
   passes as "already known", and the count is one short.
2. **An old survey marks the wrong seedling once a tag is reused.** Survey 1071 as died, retag it as
   1017, plant another 1071 elsewhere, and repeat the survey. It exits with 0, and `count` says that
   2 died. That's so even if the sheet has the first one's position and day. README.md says that
   every command is safe to repeat, and warns only of old plantings.
3. **Loading a corrected sheet before the retag counts the seedling twice, for good.** Load it as
   1071, correct the sheet to 1017 and load that. There are now 2, `retag 1071 1017` is refused, and
   neither can be removed. "Correct your sheets too" doesn't say that the retag has to come first.
4. **A column headed `Ring` is ignored as spare, so an area's rings are joined into one.** With the
   squares 9–10 N, 38–39 E and 9–10 N, 40–41 E as one area's parts, two seedlings between them were
   counted in it, with exit code 0. Any other column in the wrong case is refused as missing.
5. **Ditto marks in a spare column swallow rows.** Of four rows whose notes are `"`, `x`, `"` and
   `x`, the second and third are read as part of the first one's note. It prints "2 recorded" and
   exits with 0. That's valid CSV, and only a sheet typed by hand would have it.
6. **`boxes` piped into a command that writes hangs,** and keeps out all other writers, once its
   output fills the pipe. NOTES.md says so. `list` and `cascades` don't.

### What else was tried
- 60 random campaigns of 250 steps, against a separate model with exact arithmetic and a ray due
  north: loads, surveys, retags, counts, reports, lists and `check`. They had capacities from 8 up,
  shared positions, the globe's edges, the years 0 and 9999, and tags up to 2^63. A refused retag
  left the file's bytes as they were.
- Sheets with byte-order marks, bare CRs, stray quotes, short rows, odd numbers and dates, and names
  with Amharic, line breaks, control characters or a leading dash. Wrong and negative arguments.
- A million seedlings in 11 other layouts and orders, against 1,000 areas, 100,000 plots and one
  outline of 500,000 corners. No command took over about 9 s.
- A kill while an 89 MB journal was being copied, a file cut short, and every mix of the 11 pages
  from before and after a retag. Each gave the right answer or exit code 4, or else the old answer
  when the header had gone back too, as NOTES.md allows.
- 80 retags at once that competed for two tags, a linked folder, a linked `pages` (refused), `list`
  piped into `load` and `survey`, full or closed output, and a campaign from the build before retags.
