//! Checks what runs of the built job leave in their folder.
mod common;

use common::job::{self, finish, in_london};
use common::{files, map, rasters, rasters_are_from, read_cells, write_cells, Files, OUTPUTS};
use std::path::{Path, PathBuf};
use std::process::Child;
use std::{fs, thread, time::Instant};

const WIDTH: usize = 500;
const ROWS: usize = 400;

/// In London, midsummer takes two sweeps and midwinter one.
const SUMMER: u32 = 172;
const WINTER: u32 = 355;

/// What a run prints, and the bytes of each of its rasters.
struct Results {
    csv: String,
    rasters: Files,
}

/// Makes a new folder with a park full of proposed towers. It's large enough for a run to take a while.
fn park_of_towers(name: &str) -> PathBuf {
    let (tower, lawn) = ([0, 9000, 7, 0], [0, 0, 0, 1]);
    map(name, WIDTH, ROWS, |x, y| if (y * WIDTH + x).is_multiple_of(97) { tower } else { lawn })
}

fn start(folder: &Path, day: u32) -> Child {
    job::command(folder, in_london(WIDTH, day)).spawn().unwrap()
}

fn run_alone(folder: &Path, day: u32) -> Results {
    let results = Results { csv: finish(start(folder, day)).unwrap(), rasters: rasters(folder) };
    assert_eq!(results.rasters.len(), OUTPUTS.len());
    results
}

#[test]
fn two_days_that_are_run_at_once_arent_added_together() {
    let folder = park_of_towers("two_at_once");
    let (summer, winter) = (run_alone(&folder, SUMMER), run_alone(&folder, WINTER));

    let jobs = [start(&folder, SUMMER), start(&folder, WINTER)];
    assert_eq!(jobs.map(finish), [Ok(summer.csv), Ok(winter.csv)]);
    assert!([summer.rasters, winter.rasters].contains(&rasters(&folder)), "the rasters are neither day's");
}

#[test]
fn however_runs_overlap_each_prints_its_own_figures_and_the_rasters_are_one_runs() {
    let (folder, days) = (park_of_towers("overlaps"), [SUMMER, WINTER, 80]);
    let clock = Instant::now();
    let alone = days.map(|day| run_alone(&folder, day));
    let one_run = clock.elapsed() / 3;

    // Every list of three days, with repeats. The runs start from none to four fifths of a run apart.
    for case in 0..27 {
        let (picks, gap) = ([case % 3, case / 3 % 3, case / 9], one_run * (case % 5) as u32 / 5);
        let jobs = picks.map(|pick| {
            thread::sleep(gap);
            start(&folder, days[pick])
        });

        assert_eq!(jobs.map(finish), picks.map(|pick| Ok(alone[pick].csv.clone())));
        let left = rasters(&folder);
        assert!(picks.iter().any(|&pick| alone[pick].rasters == left), "case {case} left no run's rasters");
    }
}

/// Changes one cell of an input.
fn set_cell(folder: &Path, name: &str, cell: usize, value: i32) {
    let mut cells = read_cells(folder, name);
    cells[cell] = value;
    write_cells(folder, name, &cells);
}

#[test]
fn a_refused_map_leaves_the_last_results() {
    let folder = park_of_towers("refused");
    let earlier = run_alone(&folder, SUMMER);

    set_cell(&folder, "proposed.i32", WIDTH * ROWS / 2, 5000);
    let error = finish(start(&folder, SUMMER)).unwrap_err();
    assert_eq!(error, "row 200: column 0 changes height, but has no proposal\n");
    assert!(rasters(&folder) == earlier.rasters, "the last results are gone");
}

#[test]
fn wherever_a_map_is_refused_the_folder_stays_as_it_was() {
    // A height that changes without a proposal, and one that's out of range.
    for height in [5000, i32::MIN] {
        for cell in [1, WIDTH * ROWS / 3, WIDTH * ROWS - 1] {
            for has_results in [false, true] {
                let folder = park_of_towers("refused_anywhere");
                run_alone(&folder, WINTER);
                if !has_results {
                    OUTPUTS.iter().for_each(|name| fs::remove_file(folder.join(name)).unwrap());
                }

                set_cell(&folder, "proposed.i32", cell, height);
                let earlier = files(&folder);
                finish(start(&folder, SUMMER)).unwrap_err();
                assert!(files(&folder) == earlier, "{height} in cell {cell} changed the folder");
            }
        }
    }
}

#[test]
fn whenever_a_run_is_killed_the_rasters_are_whole_and_one_runs() {
    let folder = park_of_towers("killed");
    let clock = Instant::now();
    let summer = run_alone(&folder, SUMMER);
    let one_run = clock.elapsed();
    let (winter, clean) = (run_alone(&folder, WINTER), files(&folder));

    for twentieths in 0..=22 {
        let mut job = start(&folder, SUMMER);
        thread::sleep(one_run * twentieths / 20);
        job.kill().unwrap();
        job.wait().unwrap();

        // Three files can't be replaced at once. So some may be missing, if all the new ones are ready.
        let (left, all) = (rasters(&folder), files(&folder));
        let is_one_runs = [&winter, &summer].iter().any(|run| rasters_are_from(&left, &run.rasters));
        let is_ready = summer.rasters.values().all(|new| all.values().any(|file| file == new));
        assert!(is_one_runs, "a kill at {twentieths}/20 left no run's rasters");
        assert!(left == winter.rasters || is_ready, "a kill at {twentieths}/20 lost the last results");

        run_alone(&folder, WINTER);
        assert!(files(&folder) == clean, "the next run didn't clear up after a kill at {twentieths}/20");
    }
}

#[test]
fn a_run_changes_no_file_that_its_rasters_are_linked_to() {
    // As in a study that was copied by `cp -al`, to try another day without copying the map.
    let (original, copy) = (park_of_towers("original"), park_of_towers("linked_copy"));
    let summer = run_alone(&original, SUMMER);
    run_alone(&original, WINTER);
    let earlier = files(&original);
    for name in OUTPUTS {
        fs::hard_link(original.join(name), copy.join(name)).unwrap();
    }

    assert!(run_alone(&copy, SUMMER).rasters == summer.rasters);
    assert!(files(&original) == earlier, "the original study changed");
}
