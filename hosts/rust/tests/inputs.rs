//! Changes a run's inputs while it's reading them, or waiting its turn.
mod common;

use common::job::Ending;
use common::maps::{three_towers, THREE_TOWERS_IN_SUMMER};
use common::stepped::{Run, Study};
use common::{files, Files, INPUTS};
use std::fs::{self, File};
use std::os::unix::fs::{FileExt, PermissionsExt};
use std::path::Path;
use std::time::{SystemTime, UNIX_EPOCH};

/// Returns an input's cells with its rows upside down and mirrored, and its first cell changed.
fn other_cells(path: &Path) -> Vec<u8> {
    let mut bytes: Vec<_> = fs::read(path).unwrap().rchunks(4).flatten().copied().collect();
    bytes[0] ^= 1;
    bytes
}

fn open(path: &Path) -> File {
    File::options().write(true).open(path).unwrap()
}

fn overwrite(path: &Path) {
    open(path).write_all_at(&other_cells(path), 0).unwrap();
}

fn cut_short(path: &Path) {
    open(path).set_len(1200).unwrap();
}

fn rename_over(path: &Path) {
    fs::write(path.with_extension("new"), other_cells(path)).unwrap();
    fs::rename(path.with_extension("new"), path).unwrap();
}

/// Runs day 172, and changes an input at one step. Returns how it ended, and the folder with that input put back.
fn disturb(study: &Study, step: usize, name: &str, change: fn(&Path)) -> (Ending, Files) {
    let folder = study.reset();
    backdate(&folder.join(name));

    let run = Run::start(&folder, 172).skip(step);
    change(&folder.join(name));
    let ending = run.finish();
    fs::write(folder.join(name), &study.earlier[name]).unwrap();
    (ending, files(&folder))
}

/// The same, but the change comes while the run waits for shadow_job.lock, which something else holds.
fn disturb_while_waiting(study: &Study, name: &str, change: fn(&Path)) -> (Ending, Files) {
    let folder = study.reset();
    backdate(&folder.join(name));
    let lock = open(&folder.join("shadow_job.lock"));
    lock.lock().unwrap();

    let run = Run::start(&folder, 172).skip(study.summer.calls.len());
    assert_eq!(run.call, "wait");
    change(&folder.join(name));
    lock.unlock().unwrap();
    let ending = run.finish();
    fs::write(folder.join(name), &study.earlier[name]).unwrap();
    (ending, files(&folder))
}

/// Makes it look as if a file was saved long ago, so that a new write changes its time however coarse the clock.
fn backdate(path: &Path) {
    open(path).set_modified(UNIX_EPOCH).unwrap();
}

fn is_blamed(name: &str, ending: &Ending) -> bool {
    ending.as_ref().is_err_and(|error| error.ends_with(&format!("/{name}: was written to during the run\n")))
}

#[test]
fn saving_a_scheme_during_either_sweep_fails_the_run() {
    let study = Study::of(three_towers("saved_over", &[1, 2, 3]));
    for step in study.mid_sweeps() {
        let build_nothing = |path: &Path| open(path).write_all_at(&[0; 4 * 300 * 150], 0).unwrap();
        let (ending, left) = disturb(&study, step, "proposed.i32", build_nothing);
        assert!(is_blamed("proposed.i32", &ending), "{ending:?}");
        assert!(left == study.earlier);
    }
}

#[test]
fn an_input_that_is_overwritten_or_cut_short_during_either_sweep_is_named() {
    let study = Study::of(three_towers("overwritten", &[1, 2, 3]));
    for step in study.mid_sweeps() {
        for name in INPUTS {
            for change in [cut_short, overwrite] {
                let (ending, left) = disturb(&study, step, name, change);
                assert!(is_blamed(name, &ending), "{name}: {ending:?}");
                assert!(left == study.earlier);
            }
        }
    }
}

#[test]
fn a_run_finishes_with_its_own_map_if_a_file_is_renamed_over_an_input() {
    let study = Study::of(three_towers("renamed_over", &[1, 2, 3]));
    for step in study.mid_sweeps() {
        for name in INPUTS {
            let (ending, left) = disturb(&study, step, name, rename_over);
            assert_eq!(ending.as_ref(), Ok(&study.summer.csv));
            assert!(left == study.summer.files);
        }
    }
}

#[test]
fn at_whichever_step_an_input_is_written_to_the_run_fails_unless_its_rasters_are_done() {
    let study = Study::small("written_at_each_step", 9000);
    let summer = &study.summer;
    let done = *summer.steps_to("sync").last().unwrap();
    for step in summer.steps_to("read")[0]..summer.calls.len() {
        // Each input meets each change in any eight steps, which is less than a row takes.
        let (name, change) = (INPUTS[step % 4], [overwrite, cut_short][step / 4 % 2]);
        let (ending, left) = disturb(&study, step, name, change);
        let has_failed = is_blamed(name, &ending) && left == study.earlier;
        let is_whole = ending.as_ref() == Ok(&summer.csv) && left == summer.files;
        assert!(has_failed || step > done && is_whole, "{name} at step {step}: {ending:?}");
    }
}

/// As a write through a memory map may, or one within a tick of a coarse clock.
fn overwrite_keeping_time(path: &Path) {
    let time = fs::metadata(path).unwrap().modified().unwrap();
    overwrite(path);
    open(path).set_modified(time).unwrap();
}

#[test]
fn a_write_that_leaves_no_trace_in_a_files_time_still_never_mixes_two_maps() {
    let study = Study::small("time_kept", 9000);
    for name in INPUTS {
        let old = (Ok(study.summer.csv.clone()), study.summer.files.clone());
        let whole = [old, disturb(&study, 0, name, overwrite)];
        for step in 0..study.summer.calls.len() {
            let outcome @ (ending, left) = &disturb(&study, step, name, overwrite_keeping_time);
            let has_failed = is_blamed(name, ending) && *left == study.earlier;
            assert!(has_failed || whole.contains(outcome), "{name} at step {step}: {ending:?}");
        }
    }
}

#[test]
fn nothing_that_leaves_an_open_input_unwritten_disturbs_a_run() {
    let changes: [fn(&Path); 5] = [
        rename_over,
        |path| fs::remove_file(path).unwrap(),
        |path| fs::rename(path, path.parent().unwrap().with_extension("moved")).unwrap(),
        |path| fs::set_permissions(path, PermissionsExt::from_mode(0o600)).unwrap(),
        |path| {
            fs::hard_link(path, path.with_extension("link")).unwrap();
            fs::remove_file(path.with_extension("link")).unwrap();
        },
    ];

    let study = Study::small("unwritten", 9000);
    for step in study.summer.steps_to("read")[0]..study.summer.calls.len() {
        let (ending, left) = disturb(&study, step, INPUTS[step % 4], changes[step % 5]);
        assert_eq!(ending.as_ref(), Ok(&study.summer.csv), "step {step}");
        assert!(left == study.summer.files, "step {step}");
    }
}

#[test]
fn touching_an_input_while_a_run_waits_its_turn_fails_the_run() {
    let study = Study::of(three_towers("touched_while_waiting", &[1, 2, 3]));
    let touch = |path: &Path| open(path).set_modified(SystemTime::now()).unwrap();
    let (ending, left) = disturb_while_waiting(&study, "proposed.i32", touch);
    assert!(is_blamed("proposed.i32", &ending), "{ending:?}");
    assert!(left == study.earlier);
}

#[test]
fn a_run_that_waits_its_turn_keeps_the_map_that_it_started_with() {
    let study = Study::of(three_towers("renamed_while_waiting", &[1, 2, 3]));
    let (ending, left) = disturb_while_waiting(&study, "proposed.i32", |path| {
        fs::copy(path.with_file_name("existing.i32"), path.with_extension("new")).unwrap();
        fs::rename(path.with_extension("new"), path).unwrap();
    });

    assert_eq!(ending.unwrap().lines().nth(1), Some(THREE_TOWERS_IN_SUMMER));
    assert!(left == study.summer.files);
}
