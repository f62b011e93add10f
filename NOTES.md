# Notes

## Open questions
None.

## Rules that must always hold
1. A cell gets a sun's minutes exactly when no cell on its ray to that sun is in the way, however
   many rows back that is, and it isn't built over (rule 7). Its ray stays within a cell and a
   millimeter of the true line.
2. Raising a building never adds sunlight to an unchanged cell. If nothing is lowered, no park gains
   any, whether or not it's built on.
3. Ground already in shade is never counted as a new loss.
4. Each park is reported once, with its last row. Its figures are the sums over all its cells, and its
   shares add up exactly to its loss, with overlapping shadows counted once.
5. A proposal is never charged for a loss that it had no part in. A report's shares list each
   proposal that's charged once, and no other.
6. A row that's refused changes nothing, and a valid row is never refused.
7. A cell is built over if it's in a park or a street, and its proposed height is above its existing
   one. It has no sunlight afterwards. It loses all that it has today, and no more, to its own
   proposal, even in minutes when another's shadow would have covered it too.
8. Each proposal's `alone` and `spared` are exactly what separate runs would give. `alone` is the
   park's `lost` with every other proposal left out, and `spared` is its `lost` minus that with only
   this one left out. A proposal that's left out keeps all its cells at their existing heights.
9. A sweep with effects lists each proposal whose `share`, `alone` or `spared` isn't 0, once, in the
   order of their numbers, and no other. A sweep without them lists none, and differs in nothing else.
10. If none of a park's own cells is lowered, `spared` is at least 0 and at most the share, and the
    share is at most `alone`.
11. A share's `percent` is a whole number from 0 to 100, less than one point from its exact percentage
    of the park's `lost`. If a park loses anything, its percentages add up to exactly 100, and a larger
    share never has a smaller one.
12. A run of the job that succeeds gives the whole figures of one map and one day, in its CSV and its
    rasters.
13. No run touches the results of any folder but the one that it began in.
14. A run that fails leaves the last results. But if only its CSV can't be written, its rasters stay, and
    if the last results can't be put back, they're kept under other names. Its error says so in each case.
15. All day, the job's sun has a declination within 0.05° of the real one at noon in Greenwich on that day
    of 2027. Day 366 is the day after 365.

## Other rules
- Where new shadows overlap, each minute is charged to the proposal whose shadow stands highest over
  the cell, and in a tie to the nearer one.
- Each percentage is rounded down, and the points that are left go to the shares with the largest
  remainders, one each. In a tie, the proposal with the lower number gets the point, so equal shares
  may differ by one.
- The sample job's percentages are of the whole day's loss, and are rounded once, by the same rule.
- Sunlight that a demolition gives back never offsets a loss. It's reported apart, as `gained`.
- A proposal is all the cells with its number, however many buildings they make. Any number of
  proposals may shade the same cell.
- With effects, memory may grow with the proposals whose shadows overlap or reach an open park, but
  not with the rows. On the 6,000 by 4,000 sample city, the job takes at most ten times as long.
- A ray may pass between cells that touch only at a corner.
- Each cell is flat, so a slope is a flight of steps.
- A ray that just grazes a surface lights it.
- A cell that changes height and isn't built over is measured at its new surface, even a roof.
- A cell that's lowered into shade is charged to its own proposal, unless a new shadow would have
  covered its old surface too.
- A cell belongs to at most one park and one proposal. A listed park with no cells is reported as zeros.
- Where a ray rounds to the next cell depends on its distance from the map's edge, so cropping a map
  can move a shadow's edge by a cell.
- Heights are within 500 km of zero, so that they fit the 32-bit loops. There's no value for "no data".
- One sweep's suns add up to at most a leap year of minutes.
- The sample job takes a sun for every 15 minutes of solar time, from sunrise to sunset.
- Runs of the job in one folder take turns, by locking the folder itself and shadow_job.lock, which
  stays there. Each prints its own CSV, and the rasters are those of the last to finish.
- The job's folder may have any name, even one that isn't UTF-8.
- A run's map is the one that's there when it starts, even if it then waits its turn. Touching an input
  counts as writing to it, and so does saving the same cells again.
- The job replaces its three rasters only once it has swept the whole map, so it needs disk space for
  both sets. A link in a raster's place is replaced, and not written through. A folder there fails the run.
- A run that's killed may leave `.partial` files, which the next run removes. If it's killed just as
  it replaces the rasters, some may be missing, but those that are there are whole and from one run.
  The old ones that it had set aside are then kept, as `.partial` files, until all three are in place again.
- A run whose rasters are in place succeeds even if it can't remove the old ones. The next run tries again.
