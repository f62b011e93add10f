# Reviews

## 2027-01-09, at 3ea7ce9
Two bugs were found, both in the sample job. None was found in the library.

### Bugs, worst first
1. **If an input is overwritten during a run, the job gives a mix of two maps as its result.**
   - Input: `sample_city city 6000 4000`, and then `shadow_job city 6000 1000 51.5 172`. A second
     into the run, save another scheme in place, here one that builds nothing:
     `dd if=city/existing.i32 of=city/proposed.i32 bs=1M conv=notrunc`.
   - Right answer: park 1 loses 184,852,410 (the old scheme) or 0 (the new one), or the run fails and
     leaves the last results. Any other figure is true of no map that the planner ever had.
   - What it did: exited with 0 and no warning. Three tries gave a `lost` of 43,700,610, 47,942,610
     and, with the save two seconds in, 102,662,625.
   - A plain `cp` does the same if the job is paused meanwhile. Otherwise it usually ends the run with
     "failed to fill whole buffer", which names no file. Replacing the file by `mv` is safe.
2. **The job panics if its folder's name isn't UTF-8,** as a Latin-1 "Zürich" from an old archive isn't.
   - Input: any map that's 300 wide in such a folder, and
     `shadow_job "$(printf 'Z\374rich')" 300 1000 51.5 80`.
   - Right answer: the map's CSV, which it prints when it's run inside that folder with `.`, or at
     least a plain error.
   - What it did: panicked with ``called `Result::unwrap()` on an `Err` value``, and exited with 101.

### For the owner to decide
These follow the rules as they're written, but could mislead a planner. All are at latitude 51.5, and
on day 80 with 1 m cells unless it says otherwise.

- **Shadows are about half a cell short, so losses come out too low.** Heights are compared at the
  middle of each cell, and not at its edge. In the tower example, a 3 m building under a 45° sun shades
  2 m of lawn. No document said so, and a change would move figures that earlier tickets gave.
  This is how far `lost` fell below exact geometry under the same suns, for a building that's 100 m
  long, along the south side of a park of 100 by 50 m:

  | Height and day | 5 m cells | 2 m | 1 m | 0.25 m |
  |-|-|-|-|-|
  | 3 m, day 172 | 100% | 73% | 29% | 5% |
  | 3 m, day 80 | 59% | 27% | 14% | 2% |
  | 10 m, day 80 | 15% | 5% | 4% | under 1% |
  | 30 m, day 80 | 6% | 1% | 1% | under 1% |

- **A bare slope can shade itself much more than the 6% and 11% that README.md gave.** Beside a smooth
  slope, one of 3 in 5 got 32% too little sun facing north. On day 355, facing northeast, it got 46%
  too little, and one of 1 in 5 got 10% too little.
- **Making a new park counts as a loss, and can clear the building that shades it.** Proposal 1 pulls
  down a 20 m block to make a park of 20 by 20 m, and proposal 2 builds 15 m high just south of it.
  The park "loses" 208,710 of the old roof's sunlight, and the shares are `1=100` percent. Proposal 2
  shows only with effects, where its `spared` is all 208,710.
- **A millimeter's rise takes all of a cell's sunlight.** An open lawn that's 1 mm higher in the
  proposed map loses 288,000 of 288,000. Two surveys of the same ground would differ by more.
- **A diagonal wall that's one cell thick leaks.** A 10 m one took 389,490, and 516,570 when it was
  two cells thick.
- **A "no data" height of -9999 is taken as a pit,** so that cell of an open park gets no sun, with no
  warning. The lowest 32-bit number is refused.
- **Equal shares can show different percentages.** That's the open question in NOTES.md.

### What was tried, and was right
- 80,000 drawn maps through the Rust crate, on eight threads at once, beside a model written for this
  review. Every cell, report, share, percentage and effect agreed. They had many ties, demolitions,
  built-over cells, the extreme heights, suns and numbers, and refused rows among the good ones.
- `percents_of` on 100,000 lists, with ties and shares near 2^63. Arguments that are out of range, and
  a width too large for memory, give errors.
- A million parks, proposals, rows or columns, and 527,040 suns. None took more than 16 s, and the
  time grew in step with the parks and proposals.
- Effects on the 6,000 by 4,000 city, at ten places and days. They took 2 to 7 times as long.
- The job on mirrored maps, at the poles and the equator, with bad arguments, through a link, three
  runs at once, killed, with an input cut short, and with no room for its rasters or its CSV.

## 2027-01-09, at db1633d
This looked where the review above didn't. It found two more bugs, both in the sample job, and none in
the library. No code has changed since that review, so its two bugs are still open too.

### Bugs, worst first
1. **If the job's folder is swapped during a run, the run deletes the other study's results, or passes
   off another run's unfinished rasters as results.**
   - Input: make `a` and `b` by `sample_city a 6000 4000` and the same for `b`, and run the job in `b`
     so that it has results. Then `ln -sfn a current`, and `shadow_job current 6000 1000 51.5 172`. A
     second into the run, `ln -sfn b current`. `mv a a.old; mv b a` does the same, with no link.
   - Right answer: the run finishes in the folder that it began in, or it fails and changes nothing.
     README.md says that a run that fails partway leaves the last results, and `b` was never its folder.
   - What it did: deleted `b`'s before.u32, after.u32 and lost.u32, and exited with 1 and
     "current/before.u32: No such file or directory". It left its `.partial` files in `a`. That
     happened in all four tries.
   - Second input: the same, but swap two seconds in, and at once start another run in `current`, with
     `--effects` so that it's the slower one.
   - Right answer: both succeed, and the cells of each lost.u32 add up to 1,080,742,335. NOTES.md says
     that any rasters that are there are whole and from one run.
   - What it did: the first run exited with 0. A copy of `current`'s lost.u32 that was taken then added
     up to 175,473,690, and in another try to 194,859,120. The second run then failed, and neither
     folder had any results.
   - It does the same in a single folder if shadow_job.lock is deleted before the second run (207,244,365).
     A user could well take that file for stale, since it always stays, and a waiting run says nothing.
2. **A run that fails as it replaces the rasters destroys the last results, and its own too.**
   - Input: the map of the percentages ticket's case 7, with the results of day 80. Protect one of them
     by `chattr +i lost.u32`, or put a folder in its place. Then `shadow_job . 300 1000 51.5 172`.
   - Right answer: an error, with day 80's rasters still there. README.md says that a run that fails
     partway leaves the last results. NOTES.md only lets some go missing if the run is killed.
   - What it did: exited with 1 and "lost.u32: Operation not permitted". before.u32 and after.u32 were
     gone, and there were no `.partial` files and no CSV.
   - With the first rename made to fail as on a full disk, by
     `strace -f -e inject=rename:error=ENOSPC:when=1`, all three rasters were gone.

### For the owner to decide
These are at latitude 51.5 with 1 m cells, and on day 80 unless it says otherwise. "Exact" is a model
written for this review, which tests the line from each cell's middle against the building's box.

- **A sun every 15 minutes can miss a small park altogether.** On day 355, a 150 m tower that's 16 m
  square stands 490 m south of a park of 10 by 10 m. The job says that the park loses 0, where the exact
  loss with a sun every 15 seconds is 785. With the park 13 m to the east, it says 1,500 for 787. With
  the tower 190 m away, it was within 10%.
- **The job's sun is up to 1.1° too far south,** which only a comment in solar.rs hints at. It's 0.7° out
  on day 80 and 0.9° on day 266, and right at the solstices. That matters near a shadow's tip. A 100 m
  tower that's 40 m square stands 120 m south of a park of 50 by 50 m. On day 266 the job gives 28,830.
  The exact loss is 29,040 under the job's sun, and 17,490 under the real one of 2027.
- **A proposal can show 91% of a loss that would be the same without it.** Proposal 1 is a 30 m slab
  along a park's south side, and proposal 2 is a slab just behind it. At 30 m, proposal 2 is charged
  nothing. At 40 m, the percentages are `1=9 2=91`, though `lost` is still 663,990, and its `spared` is 0.
  README.md warns of this, but a committee will read the percentage as "causes".
- **Too small a margin turns ground that's already in shade into a new loss,** with no warning. A 15 m
  proposal took 11,010 from a park. With a 45 m block that's 15 m from the park cut off the map, it took
  448,230. Cropping only empty ground moved small parks' losses by 3 to 5%.
- **A wrong width or unit gives figures that look right,** since the files state neither. Case 7's map is
  300 wide, and gives `1=44 2=37 3=19`. Given 150, it gives `1=28 2=30 3=42`. With its heights in meters,
  it loses nothing.
- **If the CSV can't be written, the run fails with its rasters already replaced.** They're whole, but a
  script that trusts the exit code would take them for the last run's.

### What was tried, and was right
- The library in a long-lived host: 4,000 sweeps that were finished or abandoned, 400,000 refused rows,
  and 100,000 rows with effects. Memory leveled off. 100,000 mappers could be open at once.
- A mapper that moved to a new thread with a 64 KB stack for each row, a sweep after `fork`, and rows
  that hit a memory limit and were pushed again. All gave the same report as a plain sweep.
- 20,000 drawn suns, each beside a multiple of itself. The README's 12 to 17 bytes for each column and sun.
- The job with 1 and 64 threads, with none to be had, twelve at once in different folders, and under
  valgrind, which found no errors. The CSV was the same each time.
- Effects under low suns and with small cells, on the 6,000 by 4,000 city. They took 2 to 6 times as long.
- A failed read, write, sync or lock left the last results. A study inside another's folder did no harm.
  A raster of the job's own was read whole as its input. In 20 tries, a run that waited its turn with an
  old scheme never overwrote a later run's results.
