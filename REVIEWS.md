# Reviews

## 2027-01-09, at 3ea7ce9
Two bugs were found, both in the sample job. None was found in the library.

### Bugs, worst first
1. **If an input is overwritten during a run, the job gives a mix of two maps as its result.**
   - Input: `sample_city city 6000 4000`, and then `shadow_job city 6000 1000 51.5 172`. A second
     into the run, save another scheme in place, here one that builds nothing:
     `dd if=city/existing.i32 of=city/proposed.i32 bs=1M conv=notrunc`.
   - Right answer: park 1 loses 184,852,410 (the old scheme) or 0 (the new one), or the run fails and
     leaves the last results. Any other figure is true of no map that the planner ever had.
   - What it did: exited with 0 and no warning. Three tries gave a `lost` of 43,700,610, 47,942,610
     and, with the save two seconds in, 102,662,625.
   - A plain `cp` does the same if the job is paused meanwhile. Otherwise it usually ends the run with
     "failed to fill whole buffer", which names no file. Replacing the file by `mv` is safe.
2. **The job panics if its folder's name isn't UTF-8,** as a Latin-1 "Zürich" from an old archive isn't.
   - Input: any map that's 300 wide in such a folder, and
     `shadow_job "$(printf 'Z\374rich')" 300 1000 51.5 80`.
   - Right answer: the map's CSV, which it prints when it's run inside that folder with `.`, or at
     least a plain error.
   - What it did: panicked with ``called `Result::unwrap()` on an `Err` value``, and exited with 101.

### For the owner to decide
These follow the rules as they're written, but could mislead a planner. All are at latitude 51.5, and
on day 80 with 1 m cells unless it says otherwise.

- **Shadows are about half a cell short, so losses come out too low.** Heights are compared at the
  middle of each cell, and not at its edge. In the tower example, a 3 m building under a 45° sun shades
  2 m of lawn. No document said so, and a change would move figures that earlier tickets gave.
  This is how far `lost` fell below exact geometry under the same suns, for a building that's 100 m
  long, along the south side of a park of 100 by 50 m:

  | Height and day | 5 m cells | 2 m | 1 m | 0.25 m |
  |-|-|-|-|-|
  | 3 m, day 172 | 100% | 73% | 29% | 5% |
  | 3 m, day 80 | 59% | 27% | 14% | 2% |
  | 10 m, day 80 | 15% | 5% | 4% | under 1% |
  | 30 m, day 80 | 6% | 1% | 1% | under 1% |

- **A bare slope can shade itself much more than the 6% and 11% that README.md gave.** Beside a smooth
  slope, one of 3 in 5 got 32% too little sun facing north. On day 355, facing northeast, it got 46%
  too little, and one of 1 in 5 got 10% too little.
- **Making a new park counts as a loss, and can clear the building that shades it.** Proposal 1 pulls
  down a 20 m block to make a park of 20 by 20 m, and proposal 2 builds 15 m high just south of it.
  The park "loses" 208,710 of the old roof's sunlight, and the shares are `1=100` percent. Proposal 2
  shows only with effects, where its `spared` is all 208,710.
- **A millimeter's rise takes all of a cell's sunlight.** An open lawn that's 1 mm higher in the
  proposed map loses 288,000 of 288,000. Two surveys of the same ground would differ by more.
- **A diagonal wall that's one cell thick leaks.** A 10 m one took 389,490, and 516,570 when it was
  two cells thick.
- **A "no data" height of -9999 is taken as a pit,** so that cell of an open park gets no sun, with no
  warning. The lowest 32-bit number is refused.
- **Equal shares can show different percentages.** That's the open question in NOTES.md.

### What was tried, and was right
- 80,000 drawn maps through the Rust crate, on eight threads at once, beside a model written for this
  review. Every cell, report, share, percentage and effect agreed. They had many ties, demolitions,
  built-over cells, the extreme heights, suns and numbers, and refused rows among the good ones.
- `percents_of` on 100,000 lists, with ties and shares near 2^63. Arguments that are out of range, and
  a width too large for memory, give errors.
- A million parks, proposals, rows or columns, and 527,040 suns. None took more than 16 s, and the
  time grew in step with the parks and proposals.
- Effects on the 6,000 by 4,000 city, at ten places and days. They took 2 to 7 times as long.
- The job on mirrored maps, at the poles and the equator, with bad arguments, through a link, three
  runs at once, killed, with an input cut short, and with no room for its rasters or its CSV.
