//! Checks what's left of the last results when a run fails or is killed, above all as it replaces them.
mod common;

use common::stepped::{Run, Study, Undisturbed};
use common::{files, rasters_are_from};

#[test]
fn at_whichever_step_a_run_is_killed_the_rasters_are_one_runs_and_the_next_run_clears_up() {
    let study = Study::small("killed_at_each_step", 9000);
    let Study { earlier, summer, .. } = &study;
    for step in 0..summer.calls.len() {
        let folder = study.reset();
        Run::start(&folder, 172).skip(step).kill();

        let left = files(&folder);
        assert!(rasters_are_from(&left, earlier) || rasters_are_from(&left, &summer.files), "step {step}");
        assert!(left.keys().all(|name| earlier.contains_key(name) || name.ends_with(".partial")));
        assert!(Undisturbed::run(&folder, 80).files == *earlier, "step {step} wasn't cleared up");
    }
}
