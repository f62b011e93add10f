//! Overlaps and kills runs by the clock, with nothing loaded into the job.
//!
//! switching.rs and replacing.rs do so at every step, which these tests can't. But a stepped run never blocks
//! on a lock, never waits for the disk, and is only killed between two calls. Here the job does all of those,
//! on a larger map, and up to three runs queue for the folder.
mod common;

use common::job::{self, finish, in_london};
use common::maps::{park_of_towers, TOWERS_WIDTH};
use common::{files, rasters, rasters_are_from, Files, OUTPUTS};
use std::{path::Path, process::Child, thread, time::Instant};

/// In London, midsummer takes two sweeps and midwinter one.
const SUMMER: u32 = 172;
const WINTER: u32 = 355;

/// What a run prints, and the bytes of each of its rasters.
struct Results {
    csv: String,
    rasters: Files,
}

fn start(folder: &Path, day: u32) -> Child {
    job::command(folder, in_london(TOWERS_WIDTH, day)).spawn().unwrap()
}

fn run_alone(folder: &Path, day: u32) -> Results {
    let results = Results { csv: finish(start(folder, day)).unwrap(), rasters: rasters(folder) };
    assert_eq!(results.rasters.len(), OUTPUTS.len());
    results
}

#[test]
fn two_days_that_are_run_at_once_arent_added_together() {
    let folder = park_of_towers("two_at_once");
    let (summer, winter) = (run_alone(&folder, SUMMER), run_alone(&folder, WINTER));

    let jobs = [start(&folder, SUMMER), start(&folder, WINTER)];
    assert_eq!(jobs.map(finish), [Ok(summer.csv), Ok(winter.csv)]);
    assert!([summer.rasters, winter.rasters].contains(&rasters(&folder)), "the rasters are neither day's");
}

#[test]
fn however_runs_overlap_each_prints_its_own_figures_and_the_rasters_are_one_runs() {
    let (folder, days) = (park_of_towers("overlaps"), [SUMMER, WINTER, 80]);
    let clock = Instant::now();
    let alone = days.map(|day| run_alone(&folder, day));
    let one_run = clock.elapsed() / 3;

    // Every list of three days, with repeats. The runs start from none to four fifths of a run apart.
    for case in 0..27 {
        let (picks, gap) = ([case % 3, case / 3 % 3, case / 9], one_run * (case % 5) as u32 / 5);
        let jobs = picks.map(|pick| {
            thread::sleep(gap);
            start(&folder, days[pick])
        });

        assert_eq!(jobs.map(finish), picks.map(|pick| Ok(alone[pick].csv.clone())));
        let left = rasters(&folder);
        assert!(picks.iter().any(|&pick| alone[pick].rasters == left), "case {case} left no run's rasters");
    }
}

#[test]
fn whenever_a_run_is_killed_the_rasters_are_whole_and_one_runs() {
    let folder = park_of_towers("killed");
    let clock = Instant::now();
    let summer = run_alone(&folder, SUMMER);
    let one_run = clock.elapsed();
    let (winter, clean) = (run_alone(&folder, WINTER), files(&folder));

    for twentieths in 0..=22 {
        let mut job = start(&folder, SUMMER);
        thread::sleep(one_run * twentieths / 20);
        job.kill().unwrap();
        job.wait().unwrap();

        // Three files can't be replaced at once. So some may be missing, if all the new ones are ready.
        let (left, all) = (rasters(&folder), files(&folder));
        let is_one_runs = [&winter, &summer].iter().any(|run| rasters_are_from(&left, &run.rasters));
        let is_ready = summer.rasters.values().all(|new| all.values().any(|file| file == new));
        assert!(is_one_runs, "a kill at {twentieths}/20 left no run's rasters");
        assert!(left == winter.rasters || is_ready, "a kill at {twentieths}/20 lost the last results");

        run_alone(&folder, WINTER);
        assert!(files(&folder) == clean, "the next run didn't clear up after a kill at {twentieths}/20");
    }
}
