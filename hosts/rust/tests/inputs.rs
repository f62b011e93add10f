//! Changes a run's inputs while it's reading them.
mod common;

use common::stepped::{Ending, Run, Study};
use common::{files, three_towers, Files, INPUTS};
use std::fs::{self, File};
use std::{os::unix::fs::FileExt, path::Path};

/// Returns an input's cells with its rows upside down and mirrored, and its first cell changed.
fn other_cells(path: &Path) -> Vec<u8> {
    let mut bytes: Vec<_> = fs::read(path).unwrap().rchunks(4).flatten().copied().collect();
    bytes[0] ^= 1;
    bytes
}

fn open(path: &Path) -> File {
    File::options().write(true).open(path).unwrap()
}

fn overwrite(path: &Path) {
    open(path).write_all_at(&other_cells(path), 0).unwrap();
}

fn cut_short(path: &Path) {
    open(path).set_len(1200).unwrap();
}

fn rename_over(path: &Path) {
    fs::write(path.with_extension("new"), other_cells(path)).unwrap();
    fs::rename(path.with_extension("new"), path).unwrap();
}

/// Runs day 172, and changes an input at one step. Returns how it ended, and the folder with that input put back.
fn disturb(study: &Study, step: usize, name: &str, change: fn(&Path)) -> (Ending, Files) {
    let folder = study.reset();
    let run = Run::start(&folder, 172).skip(step);
    change(&folder.join(name));
    let ending = run.finish();
    fs::write(folder.join(name), &study.earlier[name]).unwrap();
    (ending, files(&folder))
}

fn is_blamed(name: &str, ending: &Ending) -> bool {
    ending.as_ref().is_err_and(|error| error.ends_with(&format!("/{name}: was written to during the run\n")))
}

#[test]
fn saving_a_scheme_during_either_sweep_fails_the_run() {
    let study = Study::of(three_towers("saved_over", &[1, 2, 3]));
    for step in study.mid_sweeps() {
        let build_nothing = |path: &Path| open(path).write_all_at(&[0; 4 * 300 * 150], 0).unwrap();
        let (ending, left) = disturb(&study, step, "proposed.i32", build_nothing);
        assert!(is_blamed("proposed.i32", &ending), "{ending:?}");
        assert!(left == study.earlier);
    }
}

#[test]
fn an_input_that_is_overwritten_or_cut_short_during_either_sweep_is_named() {
    let study = Study::of(three_towers("overwritten", &[1, 2, 3]));
    for step in study.mid_sweeps() {
        for name in INPUTS {
            for change in [cut_short, overwrite] {
                let (ending, left) = disturb(&study, step, name, change);
                assert!(is_blamed(name, &ending), "{name}: {ending:?}");
                assert!(left == study.earlier);
            }
        }
    }
}

#[test]
fn a_run_finishes_with_its_own_map_if_a_file_is_renamed_over_an_input() {
    let study = Study::of(three_towers("renamed_over", &[1, 2, 3]));
    for step in study.mid_sweeps() {
        for name in INPUTS {
            let (ending, left) = disturb(&study, step, name, rename_over);
            assert_eq!(ending.as_ref(), Ok(&study.summer.csv));
            assert!(left == study.summer.files);
        }
    }
}
