# Notes

## Open questions
None.

## Rules that must always hold
1. A cell gets a sun's minutes exactly when no cell on its ray to that sun is in the way, however
   many rows back that is, and it isn't built over (rule 7). Its ray stays within a cell and a
   millimeter of the true line.
2. Raising a building never adds sunlight to an unchanged cell. If nothing is lowered, no park gains
   any, whether or not it's built on.
3. Ground already in shade is never counted as a new loss.
4. Each park is reported once, with its last row. Its figures are the sums over all its cells, and its
   shares add up exactly to its loss, with overlapping shadows counted once.
5. A proposal is never charged for a loss that it had no part in. A report's shares list each
   proposal that's charged once, and no other.
6. A row that's refused changes nothing, and a valid row is never refused.
7. A cell is built over if it's in a park or a street, and its proposed height is above its existing
   one. It has no sunlight afterwards. It loses all that it has today, and no more, to its own
   proposal, even in minutes when another's shadow would have covered it too.
8. Each proposal's `alone` and `spared` are exactly what separate runs would give. `alone` is the
   park's `lost` with every other proposal left out, and `spared` is its `lost` minus that with only
   this one left out. A proposal that's left out keeps all its cells at their existing heights.
9. A sweep with effects lists each proposal whose `share`, `alone` or `spared` isn't 0, once, in the
   order of their numbers, and no other. A sweep without them lists none, and differs in nothing else.
10. If none of a park's own cells is lowered, `spared` is at least 0 and at most the share, and the
    share is at most `alone`.
11. A share's `percent` is a whole number from 0 to 100, less than one point from its exact percentage
    of the park's `lost`. If a park loses anything, its percentages add up to exactly 100, and a larger
    share never has a smaller one.
12. A run of the job that succeeds gives the whole figures of one map and one day, in its CSV and its
    rasters.
13. No run touches the results of any folder but the one that it began in.
14. A run that fails leaves the last results. But if only its CSV can't be written, its rasters stay, and
    if the last results can't be put back, they're kept under other names. Its error says so in each case.
15. All day, the job's sun has a declination within 0.05° of the real one at noon in Greenwich on that day
    of 2027. Day 366 is the day after 365.

## Other rules
### The library
- Of two new shadows that stand equally high over a cell, the nearer proposal's is charged.
- Each percentage is rounded down, and the points that are left go to the shares with the largest
  remainders, one each. In a tie, the proposal with the lower number gets the point, so equal shares
  may differ by one. A share of 0 percent is still listed.
- `percents_of` only takes shares that are above 0, and in a tie favors the one that's listed first.
- A proposal is all the cells with its number, however many buildings they make. Any number of
  proposals may shade the same cell.
- A ray that just grazes a surface lights it.
- A cell that's built over still casts a shadow from its new height, and counts in `cells` and
  `changed_cells`. Any other cell that changes height is measured at its new surface, even a roof.
- A cell that's lowered into shade is charged to its own proposal, unless a new shadow would have
  covered its old surface too.
- Where a park's own cells are lowered, `spared` may be more than the share, or negative.
- A listed park with no cells is reported as zeros.
- Where a ray rounds to the next cell depends on its distance from the map's edge, so cropping a map
  can move a shadow's edge by a cell.
- Heights are within 500 km of zero, so that they fit the 32-bit loops.
- Memory grows with the parks, and by 12 to 17 bytes for each column and sun. With effects, it also grows
  with the proposals whose shadows overlap or reach an open park.

### The job
- Its suns are by solar time, from sunrise to sunset.
- Its percentages are of the whole day's loss, and are rounded once. With effects, it leaves out a line
  whose last three figures are all 0 for the whole day.
- On the 6,000 by 4,000 sample city, effects take at most ten times as long.
- `CELL_MM` is at most 1,000,000. The folder may have any name, even one that isn't UTF-8.
- A run finishes in the folder that it began in, even if that's renamed or a link to it is repointed.
- A run locks the folder itself and shadow_job.lock, which stays there. If several machines share the
  folder, only that file keeps their runs apart. The rasters are those of the last run to finish.
- A run's map is the one that's there when it starts, even if it then waits its turn. If an input is
  written to, cut short or only touched after that, the error names it.
- The job watches each input's size, modification time and checksum, so it can miss three kinds of write.
  With the first two, the figures are still wholly those of the map that it began with.
  - One comes after the new rasters are written, while they're put in place or the CSV is printed.
  - One keeps the size and time, as a write through a memory map may, and either is to cells that have
    been read for the last time, or is undone before they're read.
  - One is part of a save that's under way as the run begins, and that writes nothing more.
- The three rasters are replaced only once the whole map is swept, so a run needs disk space for both
  sets. A link in a raster's place is replaced, and not written through. A folder there fails the run.
- While they're replaced, the old rasters are set aside under names like before.u32.old1.partial, and
  renaming them gets them back. They're kept until all three rasters are in place again. If a run that
  fails can't remove a new raster, its error names that too.
- A run that's killed may leave `.partial` drafts, which the next run removes. If it's killed just as it
  replaces the rasters, some may be missing, but those that are there are whole and from one run.
- A run whose rasters are in place succeeds even if it can't remove the old ones. The next run tries again.
