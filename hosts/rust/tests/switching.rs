//! Switches a run's folder for another, or deletes its lock file, while it's running.
//! These tests choose each step of each run. real_time.rs also overlaps runs that really wait for a lock.
mod common;

use common::maps::three_towers;
use common::stepped::{Run, Study, Undisturbed};
use common::{files, folder_of, rasters, rasters_are_from, Files};
use std::path::{Path, PathBuf};
use std::{fs, os::unix::fs::symlink};

#[derive(Clone, Copy, Debug)]
enum Switch {
    RepointLink,
    RenameFolders,
}

/// Starts day 172 in study `a`, and at one step makes its path lead to `b`.
/// Returns the run, and where the two studies are then.
fn switch(how: Switch, a: &Study, b: &Study, step: usize) -> (Run, PathBuf, PathBuf) {
    let (a, b) = (a.reset(), b.reset());
    let spare = folder_of(a.with_extension("spare"), &Files::new());
    match how {
        Switch::RepointLink => {
            let link = spare.join("current");
            symlink(&a, &link).unwrap();
            let run = Run::start(&link, 172).skip(step);
            fs::remove_file(&link).unwrap();
            symlink(&b, &link).unwrap();
            (run, a, link)
        }
        Switch::RenameFolders => {
            let run = Run::start(&a, 172).skip(step);
            fs::rename(&a, spare.join("old")).unwrap();
            fs::rename(&b, &a).unwrap();
            (run, spare.join("old"), a)
        }
    }
}

fn two_studies(name: &str) -> [Study; 2] {
    [("a", &[1, 2, 3][..]), ("b", &[3])]
        .map(|(end, towers)| Study::of(three_towers(&format!("{name}_{end}"), towers)))
}

#[test]
fn switching_studies_during_a_run_leaves_the_other_studys_results() {
    let [a, b] = two_studies("switched");
    for how in [Switch::RepointLink, Switch::RenameFolders] {
        let (run, in_a, in_b) = switch(how, &a, &b, a.mid_sweeps()[0]);
        let ending = run.finish();
        assert!(files(&in_b) == b.earlier, "{how:?} changed the other study");
        assert_eq!(ending.as_ref(), Ok(&a.summer.csv));
        assert!(files(&in_a) == a.summer.files);
    }
}

#[test]
fn a_second_run_in_the_other_study_keeps_its_own_rasters() {
    let [a, b] = two_studies("second_run");
    for how in [Switch::RepointLink, Switch::RenameFolders] {
        let (first, in_a, in_b) = switch(how, &a, &b, a.mid_sweeps()[1]);
        let second = Run::start(&in_b, 172).skip(b.mid_sweeps()[0]);
        assert_eq!(first.finish().as_ref(), Ok(&a.summer.csv));
        assert!(rasters_are_from(&files(&in_b), &b.earlier), "{how:?} left unfinished rasters");
        assert_eq!(second.finish().as_ref(), Ok(&b.summer.csv));
        assert!(files(&in_a) == a.summer.files && files(&in_b) == b.summer.files);
    }
}

fn delete_lock(folder: &Path) {
    fs::remove_file(folder.join("shadow_job.lock")).unwrap();
}

#[test]
fn runs_still_take_turns_if_the_lock_file_is_deleted() {
    let study = Study::of(three_towers("lock_deleted", &[1, 2, 3]));
    let (winter, folder) = (Undisturbed::run(&study.reset(), 355), study.reset());

    let first = Run::start(&folder, 172).skip(study.mid_sweeps()[1]);
    delete_lock(&folder);
    let second = Run::start(&folder, 355).skip(winter.calls.len() / 2);

    assert_eq!(first.finish(), Ok(study.summer.csv));
    assert!(rasters_are_from(&files(&folder), &study.summer.files), "the first run left unfinished rasters");
    assert_eq!(second.finish(), Ok(winter.csv));
    assert!(files(&folder) == winter.files);
}

#[test]
fn at_whichever_step_studies_are_switched_a_run_touches_only_its_own() {
    let (a, b) = (Study::small("each_step_a", 9000), Study::small("each_step_b", 300));
    let draft = |folder: &Path| folder.join("lost.u32.partial");
    for step in 1..a.summer.calls.len() {
        for how in [Switch::RepointLink, Switch::RenameFolders] {
            // A run that fails has to clear up in the right folder too.
            for is_failing in [false, true] {
                let (run, in_a, in_b) = switch(how, &a, &b, step);
                fs::write(draft(&in_b), "another run's").unwrap();
                let other = files(&in_b);

                let ending = run.finish_with(|call| is_failing && call == "sync");
                assert!(files(&in_b) == other, "{how:?} at step {step} changed the other study");
                if is_failing && step <= *a.summer.steps_to("sync").last().unwrap() {
                    assert!(ending.is_err() && files(&in_a) == a.earlier, "{how:?} at step {step}");
                } else {
                    assert_eq!(ending.as_ref(), Ok(&a.summer.csv), "{how:?} at step {step}");
                    assert!(files(&in_a) == a.summer.files, "{how:?} at step {step}");
                }
            }
        }
    }
}

#[test]
fn however_two_runs_interleave_without_the_lock_file_the_rasters_are_always_one_runs() {
    let study = Study::small("interleaved", 9000);
    let (summer, winter) = (&study.summer, &Undisturbed::run(&study.reset(), 355));
    for step in 0..summer.calls.len() {
        // After the deletion, the second run takes this many steps for each of the first's.
        for pace in [1, 4, winter.calls.len()] {
            let folder = study.reset();
            let mut first = Run::start(&folder, 172).skip(step);
            delete_lock(&folder);
            let mut second = Run::start(&folder, 355);

            while !first.call.is_empty() || !second.call.is_empty() {
                second = second.skip(pace);
                first = first.skip(1);
                let now = rasters(&folder);
                let is_whole =
                    [&study.earlier, &summer.files, &winter.files].map(|run| rasters_are_from(&now, run));
                assert!(is_whole.contains(&true), "step {step} at pace {pace} left no run's rasters");
            }

            assert_eq!([first.finish(), second.finish()], [summer, winter].map(|run| Ok(run.csv.clone())));
            assert!([&summer.files, &winter.files].contains(&&files(&folder)), "step {step} at pace {pace}");
        }
    }
}
