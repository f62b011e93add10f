//! Checks what's left of the last results when a run fails or is killed, above all as it replaces them.
//! These tests try every step of a run. real_time.rs also kills runs in the middle of a step.
mod common;

use common::job::{self, finish, in_london, Ending};
use common::maps::{park_of_towers, three_towers, THREE_TOWERS_IN_SUMMER, TOWERS_WIDTH};
use common::stepped::{Run, Study, Undisturbed};
use common::{files, folder_of, rasters, rasters_are_from, Files, OUTPUTS};
use std::fs::{self, File};
use std::os::unix::fs::symlink;
use std::path::{Path, PathBuf};

#[test]
fn at_whichever_step_a_run_is_killed_the_rasters_are_one_runs_and_the_next_run_clears_up() {
    let study = Study::small("killed_at_each_step", 9000);
    let Study { earlier, summer, .. } = &study;
    for step in 0..summer.calls.len() {
        let folder = study.reset();
        Run::start(&folder, 172).skip(step).kill();

        let left = files(&folder);
        assert!(rasters_are_from(&left, earlier) || rasters_are_from(&left, &summer.files), "step {step}");
        assert!(left.keys().all(|name| earlier.contains_key(name) || name.ends_with(".partial")));
        assert!(Undisturbed::run(&folder, 80).files == *earlier, "step {step} wasn't cleared up");
    }
}

#[test]
fn a_folder_in_a_rasters_place_fails_the_run_and_leaves_the_other_two() {
    let study = Study::of(three_towers("folder_in_the_way", &[1, 2, 3]));
    for name in OUTPUTS {
        let folder = study.reset();
        fs::remove_file(folder.join(name)).unwrap();
        fs::create_dir(folder.join(name)).unwrap();
        let earlier = files(&folder);

        let error = Run::start(&folder, 172).finish().unwrap_err();
        assert!(error.starts_with(&format!("{}: ", folder.join(name).display())), "{error}");
        assert!(files(&folder) == earlier && folder.join(name).is_dir(), "{name} cost the last results");
    }
}

#[test]
fn a_rename_that_fails_for_lack_of_space_leaves_all_three_rasters() {
    let study = Study::of(three_towers("no_space", &[1, 2, 3]));
    for step in study.summer.steps_to("rename") {
        let folder = study.reset();
        let mut run = Run::start(&folder, 172).skip(step);
        run.step(true);
        assert!(run.finish().unwrap_err().ends_with(".u32: No space left on device (os error 28)\n"));
        assert!(files(&folder) == study.earlier, "step {step} cost the last results");
    }
}

#[test]
fn if_only_the_csv_cant_be_written_the_new_rasters_stay_and_the_error_says_so() {
    let study = Study::of(three_towers("full_device", &[1, 2, 3]));
    let full = || File::options().write(true).open("/dev/full").unwrap();
    for args in ["300 1000 51.5 172", "300 1000 51.5 172 --effects"] {
        let folder = study.reset();
        let mut job = job::command(&folder, args);
        assert_eq!(
            finish(job.stdout(full()).spawn().unwrap()).unwrap_err(),
            "the rasters were replaced, but the CSV couldn't be written: No space left on device (os error 28)\n"
        );
        assert!(files(&folder) == study.summer.files);

        // As with `> full 2>&1`, where the error can't be written either.
        assert_eq!(job.stderr(full()).status().unwrap().code(), Some(1));
    }
}

/// Runs day 172 as far as a step, and then fails the calls that `fails` picks. It's given each one's count from 0.
fn fail_from(folder: &Path, step: usize, fails: impl Fn(usize) -> bool) -> Ending {
    let mut counts = 0..;
    Run::start(folder, 172).skip(step).finish_with(|call| fails(counts.next().unwrap()) && call != "print")
}

#[test]
fn whichever_one_call_fails_the_run_succeeds_or_leaves_the_folder_as_it_was() {
    let study = Study::small("one_failure", 9000);
    for step in 0..study.summer.calls.len() {
        let folder = study.reset();
        match fail_from(&folder, step, |n| n == 0) {
            Ok(csv) => assert!(csv == study.summer.csv && results(files(&folder)) == study.summer.files),
            Err(error) => assert!(files(&folder) == study.earlier, "step {step} changed the folder: {error}"),
        }
    }
}

fn results(mut files: Files) -> Files {
    files.retain(|name, _| !name.ends_with(".partial"));
    files
}

/// Resets a study's folder, and removes the rasters whose bits aren't in `kept`.
fn with_rasters(study: &Study, kept: usize) -> PathBuf {
    let folder = study.reset();
    (0..3).filter(|i| kept >> i & 1 == 0).for_each(|i| fs::remove_file(folder.join(OUTPUTS[i])).unwrap());
    folder
}

#[test]
fn however_many_calls_fail_the_last_results_are_in_place_or_where_the_error_says() {
    let study = Study::small("many_failures", 9000);
    let synced = *study.summer.steps_to("sync").last().unwrap() + 1;
    for kept in 0..8 {
        // Any two calls fail, or every call from the second of them on.
        for (first, gap, is_lasting) in (0..96).map(|n| (n / 12, 1 + n / 2 % 6, n % 2 == 1)) {
            let case =
                format!("rasters {kept:03b}, failures at {first} and {gap} later, lasting: {is_lasting}");
            let folder = with_rasters(&study, kept);
            let earlier = files(&folder);
            let fails = |n| n == first || n == first + gap || is_lasting && n > first + gap;
            let ending = fail_from(&folder, synced, fails);
            let left = files(&folder);
            let Err(error) = ending else {
                assert!(
                    ending.as_ref() == Ok(&study.summer.csv) && results(left) == study.summer.files,
                    "{case}"
                );
                continue;
            };

            assert!(
                rasters_are_from(&left, &earlier) || rasters_are_from(&left, &study.summer.files),
                "{case}"
            );
            for name in OUTPUTS.into_iter().filter(|&name| left.get(name) != earlier.get(name)) {
                let says_where = |old| left.iter().any(|(file, bytes)| bytes == old && error.contains(file));
                assert!(earlier.get(name).is_none_or(says_where), "{name} is lost with {case}: {error}");
                let says_new = error.contains(&format!("{name} is this run's"));
                assert_eq!(says_new, left.contains_key(name), "{case}: {error}");
            }

            assert!(Undisturbed::run(&folder, 80).files == study.earlier, "{case} wasn't cleared up");
        }
    }
}

#[test]
fn results_that_a_run_left_out_of_place_outlast_any_later_run_that_fails() {
    let study = Study::small("out_of_place", 9000);
    let renames = study.summer.steps_to("rename");
    for (&step, is_killed) in renames.iter().flat_map(|step| [(step, false), (step, true)]) {
        let folder = study.reset();
        if is_killed {
            Run::start(&folder, 172).skip(step).kill();
        } else {
            fail_from(&folder, step, |_| true).unwrap_err();
        }

        // Later runs fail at their first rename and all after it, then from their second, and so on.
        for good_renames in 0..3 {
            let mut counts = 0..;
            let fails = |call: &str| call == "rename" && counts.next().unwrap() >= good_renames;
            Run::start(&folder, 355).finish_with(fails).unwrap_err();
            let left = files(&folder);
            let is_kept = |name| left.values().any(|bytes| *bytes == study.earlier[name]);
            assert!(OUTPUTS.into_iter().all(is_kept), "step {step}, and then {good_renames} renames");
        }

        assert!(Undisturbed::run(&folder, 80).files == study.earlier, "step {step} wasn't cleared up");
    }
}

#[test]
fn a_run_changes_no_file_that_its_rasters_are_linked_to() {
    let rasters_of = |folder: &Path, day| {
        job::run(folder, in_london(TOWERS_WIDTH, day)).unwrap();
        rasters(folder)
    };

    // As in a study that was copied by `cp -al`, to try another day without copying the map.
    let (original, copy) = (park_of_towers("original"), park_of_towers("linked_copy"));
    let summer = rasters_of(&original, 172);
    rasters_of(&original, 355);
    let earlier = files(&original);
    for name in OUTPUTS {
        fs::hard_link(original.join(name), copy.join(name)).unwrap();
    }

    assert!(rasters_of(&copy, 172) == summer && summer.len() == OUTPUTS.len());
    assert!(files(&original) == earlier, "the original study changed");
}

#[test]
fn a_symbolic_link_in_a_rasters_place_is_replaced_and_not_written_through() {
    let study = Study::of(three_towers("symbolic_link", &[1, 2, 3]));
    let folder = study.reset();
    let (lost, moved) = (folder.join("lost.u32"), folder_of("moved_out", &Files::new()).join("lost.u32"));
    fs::rename(&lost, &moved).unwrap();
    symlink(&moved, &lost).unwrap();

    let csv = job::run(&folder, "300 1000 51.5 172").unwrap();
    assert_eq!(csv.lines().nth(1), Some(THREE_TOWERS_IN_SUMMER));
    assert!(fs::symlink_metadata(&lost).unwrap().is_file() && files(&folder) == study.summer.files);
    assert!(fs::read(moved).unwrap() == study.earlier["lost.u32"]);
}
