# Shadows

A library for Rust that shows what sunlight proposed buildings would take from parks and streets.
You push a height map a row at a time, starting from the sunward side. Each row comes back as minutes
of sunlight per cell. As each park is passed, you get its loss and each proposal's share of it, in
cell-minutes and as a percentage. If you ask, you also get what each proposal takes alone, and what
refusing it would spare.

## Using it
Build the crate, and add `stet_shadows = { path = "…/dist/rust" }` to your dependencies.

    stet release shadows.stet --lib rust -o dist/rust
    cd hosts/rust
    cargo run --release --example tower

[That example](hosts/rust/examples/tower.rs) is the place to start, and `cargo doc` explains each field.

| Call | What it takes, and what it does |
|-|-|
| `Mapper::new(width, &suns, &parks)` | Each sun is a direction and a number of minutes. Each park is a number and its last row. A street is just another park. |
| `Mapper::with_effects(width, &suns, &parks)` | The same, but each report also lists its `effects`, which are described below. |
| `mapper.push(&row)` | Each cell has its existing and proposed height in millimeters, and the numbers of its proposal and its park, or 0. It returns each cell's minutes `before`, `after` and `lost`, and a report on each park that ends here. |
| `mapper.finish()` | Fails if the rows ended before some park did. |
| `percents_of(&losses)` | Turns shares that you've added up over several sweeps into percentages, as a report would. Give it each proposal's cell-minutes, which have to be above 0, in the order of their numbers. |

- **A sun** is the way its light travels: so many `columns` across and `rows` onward while it drops so
  many millimeters. It may be anywhere on the first row's side of the sky, including straight along
  the rows. For suns on the other side, as on a summer morning, sweep again from the other edge and
  add the results.
- **Rays follow the grid.** They stay within a cell and a millimeter of the true line, however long
  the shadow.
- **Shadows are about half a cell short,** since heights are compared at the middle of each cell. So use
  cells that are small beside the buildings. With 1 m cells on a London day in March, the loss behind a
  3 m building came out 13% too low, and behind a 30 m one, 1%. With 5 m cells, those were 62% and 6%.
- **A ray can pass between two cells that touch only at a corner,** so draw diagonal walls at least two
  cells thick. Behind one that's a single cell thick, a London day's loss came out about a fifth too
  low, and a 45° sun's loss was half of what it should be.
- **Each cell is flat,** so a bare slope casts some shade on itself, most of all if it faces away from
  the sun. In London, the slopes that were tried got up to 10% too little sun at 1 in 5, and up to 46%
  at 3 in 5.
- **Nothing outside the map casts a shadow,** so include a margin around what you measure.
- **A park's cell that rises is built over.** It has no sunlight afterwards, and all that it has today
  is charged to its own proposal. It still casts a shadow from its new height, and counts in `cells`
  and `changed_cells`.
- **Any rise counts, even a millimeter,** since a height map can't tell a roof from a mound. If a park
  or a street is only being regraded, give its new ground level as both the existing and the proposed
  height. The report then shows what the proposals take from the regraded park. To see what the
  regrading itself does, compare that run's `before` with that of a run on today's ground.
- **Overlapping shadows** are charged to the proposal whose shadow is highest, and in a tie to the nearer.
  So dropping a proposal may give back less than its share, and one that's charged nothing may still
  take sunlight if it's built alone. To see how much, ask for effects.

NOTES.md has the other rules that a planner should know about.

## Percentages
Each share has a `percent`, with or without effects. It's that share's part of the park's `lost`, as a
whole number from 0 to 100, so 44 means "this proposal is charged with 44% of the park's loss". It isn't
a part of `before`, and sunlight that's gained plays no part. A park that loses nothing has no shares.

- **A park's percentages add up to exactly 100.** Each is rounded down, and the points that are left go
  to the largest remainders, one each. In a tie, the proposal with the lower number gets the point.
- **Each is less than a point from the exact figure,** but it isn't always the nearest whole number.
  Three equal shares show 34, 33 and 33. A larger share never shows less than a smaller one.
- **A share that's under 1% shows 0 or 1,** and is listed either way. Where hundreds of proposals shade
  a park, most are that small, so compare their cell-minutes.
- **Don't add or average the percentages of two sweeps.** Add their shares, and call `percents_of`.

## Which figure answers which question
A sweep with effects gives three figures for each park and proposal, in cell-minutes. To *leave out* a
proposal is to keep all its cells at their existing heights, so it neither builds nor demolishes.

| Your question | Figure | What it is |
|-|-|-|
| What would this proposal do by itself? | `alone` | The park's `lost` if every other proposal were left out |
| What would the park keep if we refused it, and all the others were built? | `spared` | The park's `lost`, minus its `lost` if only this proposal were left out |
| If all are built, how is the loss divided among them? | `share` | What it's charged, with each lost minute going to one proposal |

Say that a tall tower stands behind a low one. The tall one may have the larger share, though refusing
it spares little, since the low one shades most of the same ground.

- **Only the shares add up** to the park's loss. Don't add up `spared` for several refusals, either:
  where two proposals shade the same ground, refusing one spares nothing, and refusing both spares it all.
- **Sunlight that's gained offsets nothing** in any of the three.
- **`spared` is from 0 to the share, and the share is at most `alone`,** unless the park's own cells are
  lowered. Then `spared` may be more than the share, or negative: refusing a demolition can leave a
  sunken park in shade.
- **A proposal is listed if any of the three isn't 0,** even if it's hidden in another's shadow.

## The sample job
hosts/rust is a small caller that works out a day's suns, streams files, and prints each park's
figures as CSV, in cell-minutes. From that folder:

    cargo run --release --example sample_city target/city 500 400
    cargo run --release target/city 500 1000 51.5 80
    cargo run --release target/city 500 1000 51.5 80 --effects

The job's arguments are a folder, the map's width in cells, a cell's side in millimeters, the latitude
and the day of the year. It reads existing.i32, proposed.i32, proposals.u32 and parks.u32, and writes
before.u32, after.u32 and lost.u32 beside them. All are raw little-endian numbers, row by row from the
northwest corner. The job needs Rust 1.89 or later, and a system that can lock a folder, such as Linux.

The CSV has a line for each park:

    park,cells,changed_cells,before,after,lost,gained,shares,percents
    1,6000,0,4320000,3012120,1307880,0,1=573690 2=479940 3=254250,1=44 2=37 3=19

`shares` and `percents` list the same proposals, and are empty if nothing is lost. The percentages are
of the whole day's loss, with both sweeps added.

With `--effects` as its last argument, it writes the same rasters, and prints this CSV instead:

    park,proposal,park_before,park_lost,share,alone,spared

There's a line for each park and proposal, in that order, unless its last three figures are all 0 for
the whole day. `park_before` and `park_lost` are the park's own, for working out percentages.

### Its sun
The job is given no year or longitude, so it takes one rule: all day, the sun's declination is
within 0.05° of the real one at noon in Greenwich on that day of 2027. Day 366 is the day after 365.
There's a sun for every 15 minutes. Suns this far apart can miss a small park that's far from a tower, or
double its loss. On day 355 in London, a park of 10 by 10 m that's 490 m north of a slim 150 m tower should
lose about 785. The job says 0, and 1,500 if the park is 13 m to the east.

### When something goes wrong
**A run that fails exits with 1, and leaves the last results,** with two exceptions:
- If only the CSV can't be written, the new rasters stay, and the error says so.
- While it replaces the rasters, the job sets the old ones aside under names like before.u32.old1.partial.
  If it then fails and can't put them back either, the error says where they are, and names any new
  raster that it couldn't remove. To get them back, rename them. Later runs keep them until all three
  rasters are in place again.

**A run finishes in the folder that it began in,** even if that's renamed or a link to it is repointed,
and it touches no other. Runs on one machine take turns even if shadow_job.lock is deleted. If several
machines share the folder, leave that file alone, since it's all that keeps their runs apart.

**If an input is written to or cut short during a run,** the run fails and names that file. To save a
scheme without stopping a run, rename a new file over the input, and the run finishes with the map that
it began with. The job watches each file's size and modification time, and compares what each sweep reads
with a checksum from the start. So these writes can't be noticed:
- One that comes after the new rasters are written, while they're put in place or the CSV is printed.
- One that leaves the size and time as they were, if it's to cells that the run has read for the last
  time, or is undone before they're read. A write through a memory map may do that, as may one that sets
  the time back, or one on a disk with a coarse clock. In these cases and the one above, the figures are
  still wholly those of the map that the run began with.
- One that's part of a save that's under way as the run begins, if it writes nothing more that the job
  can notice. The job takes the four files as it first finds them, so finish saving before you start it.

### Time and memory
A map of 20,000 by 20,000 cells (6.4 GB of input) under 48 suns took 67 s on four cores, and 24 MB of
memory. About 5 s of that goes on checking that the inputs don't change. The library keeps 12 to 17 bytes
for each column and sun, and an account for each park.

On the sample city, the job takes about three times as long with effects, and up to five times when the
machine is busy. These runs were on four cores, on day 80 at latitude 51.5:

| Map | Without effects | With effects |
|-|-|-|
| The sample city, 6,000 by 4,000, with 314 proposals | 4.4 s, 8 MB | 12 s, 37 MB |
| The sample city, 20,000 by 4,000 | 15 s, 19 MB | 56 s, 112 MB |
| The sample city, 1,000 by 4,000 | 0.9 s, 4 MB | 2.2 s, 9 MB |
| The sample city, 1,000 by 64,000 | 14 s, 5 MB | 32 s, 10 MB |
| 500 by 1,000, where each of 250,000 cells is a 200 m proposal of its own | 0.2 s, 4 MB | 16 s, 154 MB |

As the last line shows, the time and memory grow with the number of proposals whose shadows overlap.
Each park that's still open also keeps figures for the proposals whose shadows have reached it.

## What's proved
For any map, suns and parks:
- A cell gets a sun's minutes exactly when it isn't built over, and no cell on its ray to that sun is
  in the way, however many rows back.
- A cell that's built over has no sunlight afterwards. It loses all that it has today, and no more, to
  its own proposal.
- A ray stays less than a cell from the true line to the sun, at any length. Where it's blocked, the
  cell in its way is higher than that line. Where it gets through, no cell that it crosses is higher
  than the line by a millimeter or more.
- Raising buildings never adds sunlight to an unchanged cell. If nothing is lowered, no park gains any,
  whether or not it's built on.
- A minute is lost only if the cell is lit today, so ground already in shade is never a new loss.
- A park's `cells`, `changed_cells`, `before`, `after`, `lost` and `gained` are the sums over all its
  cells. `after` is `before - lost + gained`, and `lost` is never more than `before`.
- Each lost minute of a cell goes to one proposal, and the shares add up exactly to `lost`. A report
  lists each proposal that's charged anything once, in the order of their numbers, and no other.
- Each share's `percent` is from 0 to 100, and less than a point from its exact part of `lost`. A larger
  share never has a smaller one, and if a park loses anything, they add up to exactly 100. The points
  that rounding down leaves go to the largest remainders, and in a tie to the lower number.
  `percents_of` follows the same rule, and in a tie gives the point to the share that's listed first.
- A proposal is only charged if it builds into the ray that lit one of the park's cells, or lowers
  or builds over that cell itself. Nothing is charged to proposal 0.
- A proposal's `alone` is exactly what the park would lose in a separate sweep with all the others left
  out. Its `spared` is exactly how much less the park would lose with only this one left out. Its
  `share` is what it's charged.
- A report's effects list a proposal exactly if one of those three isn't 0. Each is listed once, in the
  order of their numbers. A sweep without effects lists none.
- If none of a park's own cells is lowered, `spared` is at least 0 and at most the share, and the share
  is at most `alone`.
- Asking for effects changes no cell's minutes, no other figure or share of a report, and nothing about
  which rows are refused.
- Each park is reported once, with its last row, and `finish` fails exactly if one is still to come.
- Given numbers that are in range, `new` and `with_effects` fail exactly if the suns add up to more
  than a leap year, or a park is listed twice.
- A row whose heights are in range is refused exactly if it has the wrong width, a changed height with
  no proposal, or a park that's unlisted or passed. A refused row changes nothing.
- No call to the library panics, except at the check for overflow that's described below.

The claims are on the calls in shadows.stet, and rules.stet defines their terms. line_proofs.stet
ties those to the true line, and report_proofs.stet and effect_proofs.stet say what follows for a
report. The rule for percentages is in percent.stet.

**Where the proofs stop.** They're about the grid, and don't say how close a figure is to the real
city's. They compare a cell with the true line only at its middle, and where the line runs between two
cells, they let the ray take either. So they allow the short shadows, leaking diagonal walls and
self-shading slopes that are described under "Using it". They cover the Stet source, and say nothing of
time or of running out of memory. The speed and memory above were measured by hand.

**Only tested:**
- Which of those two cells a ray takes, and the order of the parks that end in the same row.
- Which error a refused call gives, and what it says.
- That the limits are a leap year and 500 km. The claims take them from the code.
- That if nothing is lowered, building more never makes a park's loss smaller.
- That a ray forgets a proposal once its shadow ends, so that memory doesn't grow with the rows.
- The compiled crate, and all the Rust code, including where the sun is, adding up two sweeps, which
  shares the job takes its percentages from, and all that's under "When something goes wrong". On a small
  map, tests stop the job at each call that opens, reads, writes, locks, renames or removes a file. There
  they change an input, switch the folder, start another run, fail the call or kill the job. They need
  Linux and a C compiler. Power cuts and folders that several machines share aren't tested.

The tests compare with models that look from each cell toward each sun:

| Map | Suns | What's compared |
|-|-|-|
| Drawn, up to 11 by 9 | up to 4 | Every cell and report, with and without effects |
| Drawn, up to 4,000 by 23, with few proposals | 24 to 71 | Every report, and a few cells of each row |
| 3,001 by 40 and 37 by 3,000, through the job | 66 | Every cell and line of the CSV |
| 151 by 120, through the job with effects | 66 | Every cell and line of the CSV. `alone` and `spared` are compared with separate runs of the job |
| The sample city, 20,000 by 500, through the job | 66 | 11,000 cells and two parks. Every park's totals are checked against the rasters, and a run with effects has to agree |

**Checked at run time:** the range of each number as it comes in, and that a park's totals and the
count of rows don't overflow. That would take a park of 17 trillion cells, or 2^56 rows.
