//! Checks what's left of the last results when a run fails or is killed, above all as it replaces them.
mod common;

use common::stepped::{Run, Study, Undisturbed};
use common::{files, rasters_are_from, three_towers, OUTPUTS};
use std::fs::{self, File};
use std::process::Command;

#[test]
fn at_whichever_step_a_run_is_killed_the_rasters_are_one_runs_and_the_next_run_clears_up() {
    let study = Study::small("killed_at_each_step", 9000);
    let Study { earlier, summer, .. } = &study;
    for step in 0..summer.calls.len() {
        let folder = study.reset();
        Run::start(&folder, 172).skip(step).kill();

        let left = files(&folder);
        assert!(rasters_are_from(&left, earlier) || rasters_are_from(&left, &summer.files), "step {step}");
        assert!(left.keys().all(|name| earlier.contains_key(name) || name.ends_with(".partial")));
        assert!(Undisturbed::run(&folder, 80).files == *earlier, "step {step} wasn't cleared up");
    }
}

#[test]
fn a_folder_in_a_rasters_place_fails_the_run_and_leaves_the_other_two() {
    let study = Study::of(three_towers("folder_in_the_way", &[1, 2, 3]));
    for name in OUTPUTS {
        let folder = study.reset();
        fs::remove_file(folder.join(name)).unwrap();
        fs::create_dir(folder.join(name)).unwrap();
        let earlier = files(&folder);

        let error = Run::start(&folder, 172).finish().unwrap_err();
        assert!(error.starts_with(&format!("{}: ", folder.join(name).display())), "{error}");
        assert!(files(&folder) == earlier && folder.join(name).is_dir(), "{name} cost the last results");
    }
}

#[test]
fn a_rename_that_fails_for_lack_of_space_leaves_all_three_rasters() {
    let study = Study::of(three_towers("no_space", &[1, 2, 3]));
    for step in study.summer.steps_to("rename") {
        let folder = study.reset();
        let mut run = Run::start(&folder, 172).skip(step);
        run.step(true);
        assert!(run.finish().unwrap_err().ends_with(".u32: No space left on device (os error 28)\n"));
        assert!(files(&folder) == study.earlier, "step {step} cost the last results");
    }
}

#[test]
fn if_only_the_csv_cant_be_written_the_new_rasters_stay_and_the_error_says_so() {
    let study = Study::of(three_towers("full_device", &[1, 2, 3]));
    let full = || File::options().write(true).open("/dev/full").unwrap();
    for options in [&[][..], &["--effects"]] {
        let folder = study.reset();
        let mut job = Command::new(env!("CARGO_BIN_EXE_shadow_job"));
        job.arg(&folder).args(["300", "1000", "51.5", "172"]).args(options).stdout(full());

        let output = job.output().unwrap();
        assert_eq!(output.status.code(), Some(1));
        assert_eq!(
            String::from_utf8(output.stderr).unwrap(),
            "the rasters were replaced, but the CSV couldn't be written: No space left on device (os error 28)\n"
        );
        assert!(files(&folder) == study.summer.files);

        // As with `> full 2>&1`, where the error can't be written either.
        assert_eq!(job.stderr(full()).status().unwrap().code(), Some(1));
    }
}
