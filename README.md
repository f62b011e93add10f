# Shadows

Shadows tells a planning department how much sunlight proposed buildings would take from parks and
streets, and how much of that each proposal is responsible for. It reads a height map a row at a time,
so the map can be far larger than memory. It's a library that's written in Stet and called from Rust, and
it comes with a job that runs it on files.

## An example
These commands build the library, make up a city of 400 by 800 m, and study it under London's sun on
21 March. They need Stet, Rust 1.89 or later, and a system that can lock a folder, such as Linux.

    stet release shadows.stet --lib rust -o dist/rust
    cd hosts/rust
    cargo run --release --example sample_city target/city 400 800
    cargo run --release target/city 400 1000 51.5 80

The job prints a line for each park. A street is just another park, and here park 1 is all the streets.

    park,cells,changed_cells,before,after,lost,gained,shares,percents
    1,115200,0,32698215,31045605,1652610,0,15=324570 27=411285 28=498450 31=418305,15=20 27=25 28=30 31=25
    13,6400,0,3852645,3655710,196935,0,15=196935,15=100
    18,6400,0,3962880,3962880,0,0,,
    26,6400,0,3955725,3420525,535200,0,27=48585 31=486615,27=9 31=91

Sunlight is counted in cell-minutes, so an hour on ten cells is 600. Park 26 has 6,400 cells, and none of
them changes height. It gets 3,955,725 today, and would get 3,420,525 if every proposal were built. So it
loses 535,200, which is about 84 minutes for each cell. Proposal 31 is charged with 486,615 of that, or
91%, and proposal 27 with the rest. Sunlight that a demolition gives back would be shown as `gained`,
and never offsets a loss.

### What if a proposal were refused?
Where new shadows overlap, each minute is charged to the proposal whose shadow stands highest. So a
proposal can have most of a loss that would be the same without it. To see that, ask for effects:

    cargo run --release target/city 400 1000 51.5 80 --effects

The job then prints a line for each park and each proposal that affects it. These are the first three:

    park,proposal,park_before,park_lost,share,alone,spared
    1,15,32698215,1652610,324570,324570,324570
    1,27,32698215,1652610,411285,435165,401520
    1,28,32698215,1652610,498450,508215,474570

Proposal 27's `share` of the streets' loss is 411,285. Built `alone`, it would take 435,165. If it were
refused and all the others were built, the streets would be `spared` 401,520, since another tower shades
some of the same ground. A refused proposal neither builds nor demolishes. Only the shares add up, so
don't add the other two figures over several proposals.

## Running the job on your own map
    shadow_job FOLDER WIDTH CELL_MM LATITUDE DAY_OF_YEAR [--effects]

`WIDTH` is the number of cells in a row, and `CELL_MM` is a cell's side in millimeters. The job reads four
files in the folder, and writes three. Each holds a raw little-endian 32-bit number for every cell, row by
row from the northwest corner.

| File | What it holds for each cell |
|-|-|
| existing.i32, proposed.i32 | Its height in millimeters today, and once all the proposals are built |
| proposals.u32 | Its proposal's number, or 0. A cell whose height changes has to have one |
| parks.u32 | Its park's number, or 0 |
| before.u32, after.u32, lost.u32 | The minutes of sunlight that the job finds it has today, would have, and would lose |

A run that fails exits with 1 and leaves the last results, unless its error says otherwise. Finish saving
the map before you start a run, and don't write to it meanwhile, or the run will fail. Renaming a new file
over an input is safe. Runs in the same folder take turns. NOTES.md has the details.

On four cores, a map of 20,000 by 20,000 cells took 67 s and 24 MB of memory. Effects take about three
times as long on the sample city, and far more where many shadows overlap. A map with 250,000 tall
proposals side by side took 16 s and 154 MB with effects, and 0.2 s and 4 MB without.

## Where the figures can mislead
The job gives no warning of any of these.

- **A wrong width or unit gives figures that look right,** since the files state neither. A map whose
  heights are in meters may lose nothing at all.
- **Too small a margin can overstate a loss many times over.** Nothing outside the map casts a shadow, so
  ground that's already in shade can count as a new loss. Cutting one block off a map made a loss 40
  times as large.
- **A "no data" height such as -9999 is taken as a pit,** so that cell gets little or no sun.
- **A park's cell that rises, even by a millimeter, is built over,** and loses all its sunlight. If a park
  is only being regraded, give its new level as both the existing and the proposed height.
- **A new park on a demolished block "loses" the old roof's sunlight.** The building that shades it may
  be charged nothing, and then shows only with effects.
- **Shadows are about half a cell short,** so use cells that are small beside the buildings. The loss
  behind a 3 m building came out 13% too low with 1 m cells, and 62% too low with 5 m ones.
- **A ray can pass between cells that touch only at a corner,** so draw diagonal walls two cells thick.
- **Each cell is flat, so a bare slope shades itself.** Slopes of 1 in 5 got up to 10% too little sun, and
  slopes of 3 in 5 up to 46%.
- **The job takes one sun for every 15 minutes.** That can miss a small park that's far from a tower, or
  double its loss.

## Calling the library
Add `stet_shadows = { path = "…/dist/rust" }` to your dependencies. [tower.rs](hosts/rust/examples/tower.rs)
is a short program to start from, and `cargo doc` explains each field.

| Call | What it does |
|-|-|
| `Mapper::new(width, &suns, &parks)` | Begins a sweep. Each sun is a direction and a number of minutes. Each park is a number and its last row. |
| `Mapper::with_effects(width, &suns, &parks)` | Begins one whose reports also list effects. |
| `mapper.push(&row)` | Takes the next row, starting from the sunward side. It returns each cell's minutes, and a report on each park that ends there. |
| `mapper.finish()` | Ends the sweep, and fails if a park is still to come. |
| `percents_of(&losses)` | Turns shares, listed in the order of their proposals' numbers, into percentages. |

A sweep's suns all have to be on the first row's side of the sky, or straight along the rows. A summer day
has suns on both sides, so sweep from each edge and add the results. Don't add percentages, but add the
shares and call `percents_of`.

## What's proved
These hold of the library's Stet source for any map, suns and parks. The claims are on the calls in
shadows.stet, and rules.stet defines their terms. The files named `*_proofs.stet` prove what follows.

- A cell gets a sun's minutes exactly when it isn't built over and no cell on its ray is in the way.
- However long a ray is, it stays less than a cell from the true line to the sun. Whatever blocks it is higher
  than that line, and whatever it clears is less than a millimeter above it.
- Raising buildings never adds sunlight to an unchanged cell. If nothing is lowered, no park gains any.
- Ground that's already in shade is never a new loss.
- A cell that's built over loses all that it has today, and no more, to its own proposal.
- Each park is reported once, with its last row, and its figures are the sums over all its cells.
- Each lost minute goes to one proposal, so the shares add up exactly to the loss. A proposal is only
  charged if it builds into the ray that lit a cell, or lowers or builds over that cell itself.
- If a park loses anything, its percentages add up to exactly 100. Each is less than a point from the exact
  figure, and a larger share never shows less than a smaller one.
- `alone` and `spared` are exactly what separate sweeps would give. Unless the park's own cells are lowered,
  `spared` is from 0 to the share, and the share is at most `alone`.
- A report lists each proposal that has a share, and if it's asked to, each that has an effect. It lists
  them once, in order, and lists no other. Asking for effects changes nothing else.
- Given numbers that are in range, a sweep fails to begin exactly if its suns add up to more than a leap
  year or a park is listed twice. A row is refused exactly if it has the wrong width, a changed height with
  no proposal, or a park that's unlisted or passed. A refused row changes nothing.
- No call panics unless a count overflows, which would take a park of 17 trillion cells or 2^56 rows.

The proofs are about the grid, and don't say how close a figure is to the real city's. They say nothing of
time or memory, which were measured by hand. The range of each number is checked as it comes in.

## What's only tested
- All the Rust code is only tested, and so is the compiled library. That includes where the sun is, adding
  up two sweeps, the CSV, and what happens when a run fails.
- The proofs leave open which cell a ray takes where the true line runs between two, the order of parks that
  end in the same row, and which error a refused call gives.
- The claims take the limits of a leap year and 500 km from the code, so only a test checks those numbers.
- If nothing is lowered, building more never makes a park's loss smaller.
- A ray forgets a proposal once its shadow ends, so that memory doesn't grow with the rows.
- The job reuses its memory from row to row, apart from what the library returns. Tests count its page faults.

The library's tests are in tests/ and beside its modules, and the job's are in hosts/rust/tests. Both compare
random cities with slow models that look from each cell toward each sun. The largest map that's checked
against a model is 20,000 by 500. Two larger ones, 6,000 by 4,000 and 20,000 by 1,000, have to keep their CSVs.
Other tests stop the job at each call that touches a file, and there change an input, start another run, fail
the call or kill the job. Power cuts and folders that several machines share aren't tested.

To check everything, run `stet prove --thorough` and then `stet test --thorough --scripts`. The job's tests
need Linux with glibc, md5sum and a C compiler.
