//! Checks what crosses between Rust and the library.
mod common;

use stet_shadows::{percents_of, stet, Mapper, Park, Row, RowError, SetupError, Share, Sun};

const NOON: Sun = Sun { columns: 0, rows: 1, drop: 1000, minutes: 60 };

fn cell(existing: i32, proposed: i32, proposal: u32, park: u32) -> Row {
    Row { existing: vec![existing], proposed: vec![proposed], proposals: vec![proposal], parks: vec![park] }
}

#[test]
fn a_park_is_reported_with_its_last_row() {
    let mut mapper = Mapper::new(1, &[NOON], &[Park { id: 5, last_row: 1 }]).unwrap();
    assert!(mapper.push(&cell(0, 3000, 7, 0)).unwrap().passed.is_empty());

    let output = mapper.push(&cell(0, 0, 0, 5)).unwrap();
    assert_eq!(output.light.lost, [60]);
    assert_eq!(output.passed[0].shares, [Share { proposal: 7, lost: 60, percent: 100 }]);
    mapper.finish().unwrap();
}

#[test]
fn a_refused_row_leaves_the_sweep_as_it_was() {
    let mut mapper = Mapper::new(1, &[NOON], &[]).unwrap();
    mapper.push(&cell(2000, 2000, 0, 0)).unwrap();

    let unowned = mapper.push(&cell(0, 1, 0, 0));
    assert!(matches!(unowned, Err(stet::Error::Failed(RowError::ChangeWithoutProposal { column: 0 }))));
    let no_data = mapper.push(&cell(i32::MIN, i32::MIN, 0, 0));
    assert!(matches!(no_data, Err(stet::Error::Call(error)) if !error.handles_closed));

    assert_eq!(mapper.push(&cell(0, 0, 0, 0)).unwrap().light.after, [0]);
    assert_eq!(mapper.push(&cell(0, 0, 0, 0)).unwrap().light.after, [60]);
}

#[test]
fn a_sun_behind_the_sweep_or_below_the_horizon_is_refused() {
    for sun in [Sun { rows: -1, ..NOON }, Sun { drop: 0, ..NOON }] {
        assert!(matches!(Mapper::new(1, &[sun], &[]), Err(stet::Error::Call(_))));
    }
}

#[test]
fn a_park_needs_a_number_of_its_own() {
    let park = |id| Park { id, last_row: 0 };
    assert!(matches!(Mapper::new(1, &[], &[park(0)]), Err(stet::Error::Call(_))));
    let twice = Mapper::new(1, &[], &[park(3), park(3)]);
    assert!(matches!(twice, Err(stet::Error::Failed(SetupError::DuplicatePark { park: 3 }))));
}

#[test]
fn only_a_share_that_takes_something_has_a_percentage() {
    assert_eq!(percents_of(&[i64::MAX, 1, i64::MAX]).unwrap(), [50, 0, 50]);
    assert!(percents_of(&[0]).is_err() && percents_of(&[60, -60]).is_err());
}

#[test]
fn stopping_short_is_an_error() {
    let mapper = Mapper::new(1, &[NOON], &[Park { id: 5, last_row: 1 }]).unwrap();
    assert_eq!(mapper.finish().unwrap_err().to_string(), "the rows ended before the last row of parks [5]");
}

#[test]
fn the_tower_example_prints_its_shadow_and_its_report() {
    let shadow = "[60, 60]\n[0, 60]\n[0, 60]\n[60, 60]\n";
    let report = "park 5 loses 120 of 360 cell-minutes\nproposal 7 takes 120\n";
    assert_eq!(common::run_example("tower", &[]), format!("{shadow}{report}"));
}
