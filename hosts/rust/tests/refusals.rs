//! Gives the job maps that it has to refuse.
mod common;

use common::job::{in_london, run};
use common::maps::{
    one_tower, park_of_towers, three_towers, ONE_TOWER_SIDE as SIDE, TOWERS_ROWS as ROWS,
    TOWERS_WIDTH as WIDTH,
};
use common::{files, rasters, read_cells, write_cells, OUTPUTS};
use std::{fs, path::Path};

#[test]
fn bad_input_is_explained() {
    let folder = one_tower("bad_input");
    assert_eq!(run(&folder, "41 1000 NaN 1").unwrap_err(), "LATITUDE has to be from -90 to 90\n");
    assert!(run(&folder, "40 1000 0 1").unwrap_err().ends_with("doesn't hold whole rows of 40 cells\n"));

    fs::write(folder.join("proposals.u32"), vec![0; 4 * SIDE * SIDE]).unwrap();
    assert_eq!(
        run(&folder, "41 1000 0 1").unwrap_err(),
        "row 21: column 19 changes height, but has no proposal\n"
    );

    fs::write(folder.join("parks.u32"), vec![0; 4 * SIDE]).unwrap();
    assert_eq!(run(&folder, "41 1000 0 1").unwrap_err(), "the four rasters aren't the same size\n");
}

#[test]
fn an_input_that_is_missing_or_empty_is_named_and_the_last_results_stay() {
    let folder = three_towers("no_parks", &[1, 2, 3]);
    run(&folder, "300 1000 51.5 80").unwrap();
    let (parks, earlier) = (folder.join("parks.u32"), rasters(&folder));
    let expect_refusal = |reason: &str| {
        assert_eq!(run(&folder, "300 1000 51.5 172"), Err(format!("{}: {reason}\n", parks.display())));
        assert!(rasters(&folder) == earlier);
    };

    fs::remove_file(&parks).unwrap();
    expect_refusal("No such file or directory (os error 2)");
    fs::write(&parks, []).unwrap();
    expect_refusal("doesn't hold whole rows of 300 cells");
}

/// Changes one cell of an input.
fn set_cell(folder: &Path, name: &str, cell: usize, value: i32) {
    let mut cells = read_cells(folder, name);
    cells[cell] = value;
    write_cells(folder, name, &cells);
}

#[test]
fn a_refused_map_leaves_the_last_results() {
    let folder = park_of_towers("refused");
    run(&folder, in_london(WIDTH, 172)).unwrap();
    let earlier = rasters(&folder);
    assert_eq!(earlier.len(), OUTPUTS.len());

    set_cell(&folder, "proposed.i32", WIDTH * ROWS / 2, 5000);
    let error = run(&folder, in_london(WIDTH, 172)).unwrap_err();
    assert_eq!(error, "row 200: column 0 changes height, but has no proposal\n");
    assert!(rasters(&folder) == earlier, "the last results are gone");
}

#[test]
fn wherever_a_map_is_refused_the_folder_stays_as_it_was() {
    // A height that changes without a proposal, and one that's out of range.
    for height in [5000, i32::MIN] {
        for cell in [1, WIDTH * ROWS / 3, WIDTH * ROWS - 1] {
            for has_results in [false, true] {
                let folder = park_of_towers("refused_anywhere");
                run(&folder, in_london(WIDTH, 355)).unwrap();
                if !has_results {
                    OUTPUTS.iter().for_each(|name| fs::remove_file(folder.join(name)).unwrap());
                }

                set_cell(&folder, "proposed.i32", cell, height);
                let earlier = files(&folder);
                run(&folder, in_london(WIDTH, 172)).unwrap_err();
                assert!(files(&folder) == earlier, "{height} in cell {cell} changed the folder");
            }
        }
    }
}
