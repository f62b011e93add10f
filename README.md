# Shadows

A library for Rust that shows what sunlight proposed buildings would take from parks and streets.
You push a height map a row at a time, starting from the sunward side. Each row comes back as minutes
of sunlight per cell. As each park is passed, you get its loss and each proposal's share of it.

## Using it
Build the crate, and add `stet_shadows = { path = "…/dist/rust" }` to your dependencies.

    stet release shadows.stet --lib rust -o dist/rust
    cd hosts/rust
    cargo run --release --example tower

[That example](hosts/rust/examples/tower.rs) is the place to start, and `cargo doc` explains each field.

| Call | What it takes, and what it does |
|-|-|
| `Mapper::new(width, &suns, &parks)` | Each sun is a direction and a number of minutes. Each park is a number and its last row. A street is just another park. |
| `mapper.push(&row)` | Each cell has its existing and proposed height in millimeters, and the numbers of its proposal and its park, or 0. It returns each cell's minutes `before`, `after` and `lost`, and a report on each park that ends here. |
| `mapper.finish()` | Fails if the rows ended before some park did. |

- **A sun** is the way its light travels: so many `columns` across and `rows` onward while it drops so
  many millimeters. It may be anywhere on the first row's side of the sky, including straight along
  the rows. For suns on the other side, as on a summer morning, sweep again from the other edge and
  add the results.
- **Rays follow the grid.** They stay within a cell and a millimeter of the true line, however long
  the shadow. One can pass between two cells that touch only at a corner, so draw thin diagonal walls solid.
- **Nothing outside the map casts a shadow,** so include a margin around what you measure.
- **Overlapping shadows** are charged to the proposal whose shadow is highest. NOTES.md has this and
  the other choices that a planner should know about.

## The sample job
hosts/rust is a small caller that works out a day's suns, streams files, and prints each park's
figures as CSV, in cell-minutes. From that folder:

    cargo run --release --example sample_city target/city 500 400
    cargo run --release target/city 500 1000 51.5 80

The job's arguments are a folder, the map's width in cells, a cell's side in millimeters, the latitude
and the day of the year. It reads existing.i32, proposed.i32, proposals.u32 and parks.u32, and writes
before.u32, after.u32 and lost.u32 beside them. All are raw little-endian numbers, row by row from the
northwest corner.

A map of 20,000 by 20,000 cells (6.4 GB of input) under 48 suns took 60 s on four cores, and 23 MB of
memory. The library keeps 12 to 17 bytes for each column and sun, and an account for each park.

## What's proved
For any map, suns and parks, in every call to the library that returns:
- A cell gets a sun's minutes exactly when no cell on its ray is in the way, however many rows back.
- Raising buildings never adds sunlight to an unchanged cell.
- A minute is lost only if the cell is lit today, so ground already in shade is never a new loss.
- A park's `before`, `after` and `lost` are the sums over all its cells. Each lost minute of a cell goes
  to one proposal, and the shares add up exactly to `lost`.
- A proposal is only charged if it builds into the ray that lit the cell, or lowers the cell itself.
- Each park is reported once, with its last row, and `finish` fails exactly if one is still to come.
- A row whose heights are in range is refused exactly if it has the wrong width, a changed height with
  no proposal, or a park that's unlisted or passed. A refused row changes nothing.

rules.stet defines these terms, and the claims are on the calls in shadows.stet.

**Only tested:** that a ray's cells follow the straight line to the sun; a report's `gained`, `cells`
and `changed_cells`; the order of reports and shares; what an error says; and all the Rust code. The
library's tests compare it with a model that looks from each cell toward each sun.

**Checked at run time:** the range of each number as it comes in, and that a park's totals fit in 64
bits, which they do for any park of under 17 trillion cells.
