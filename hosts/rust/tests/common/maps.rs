//! The maps that several files of tests run the job on.
use super::{folder_of, run_example, write_cells, Files, INPUTS};
use std::fs;
use std::path::{Path, PathBuf};

/// Writes a map in a new folder. `cell` gives each cell's existing height, proposed height, proposal and park.
pub fn map(name: &str, width: usize, rows: usize, cell: impl Fn(usize, usize) -> [i32; 4]) -> PathBuf {
    let folder = folder_of(name, &Files::new());
    for (layer, name) in INPUTS.iter().enumerate() {
        let cells: Vec<_> = (0..width * rows).map(|i| cell(i % width, i / width)[layer]).collect();
        write_cells(&folder, name, &cells);
    }

    folder
}

/// Has examples/sample_city.rs write its city in a new folder.
pub fn sample_city(name: impl AsRef<Path>, width: usize, rows: usize) -> PathBuf {
    let folder = folder_of(name, &Files::new());
    fs::remove_dir(&folder).unwrap(); // The example has to make it.
    run_example("sample_city", &[folder.as_ref(), width.to_string().as_ref(), rows.to_string().as_ref()]);
    folder
}

/// A park with a tall tower behind a low one to its south, and a third to its east, if they're proposed.
pub fn three_towers(name: &str, proposed: &[i32]) -> PathBuf {
    map(name, 300, 150, |x, y| match (x, y) {
        (100..=199, 0..=59) => [0, 0, 0, 1],
        (130..=169, 105..=129) if proposed.contains(&1) => [0, 150_000, 1, 0],
        (130..=169, 70..=94) if proposed.contains(&2) => [0, 60_000, 2, 0],
        (210..=239, 0..=29) if proposed.contains(&3) => [0, 40_000, 3, 0],
        _ => [0; 4],
    })
}

/// The park's line for day 172 in London, when all three towers are proposed.
pub const THREE_TOWERS_IN_SUMMER: &str =
    "1,6000,0,5940000,4812915,1127085,0,1=243360 2=176670 3=707055,1=21 2=16 3=63";

pub const ONE_TOWER_SIDE: usize = 41;

/// A flat map of 1 m cells, with a 10 m tower proposed in its middle, between park 1 to the north and
/// park 2 to the south.
pub fn one_tower(name: &str) -> PathBuf {
    map(name, ONE_TOWER_SIDE, ONE_TOWER_SIDE, |x, y| {
        let tower = i32::from((19..22).contains(&x) && (19..22).contains(&y));
        [0, 10_000 * tower, 7 * tower, i32::from(y < 19) + 2 * i32::from(y > 21)]
    })
}

pub const TOWERS_WIDTH: usize = 500;
pub const TOWERS_ROWS: usize = 400;

/// A park full of proposed towers. It's large enough for a run to take a while.
pub fn park_of_towers(name: &str) -> PathBuf {
    let (tower, lawn) = ([0, 9000, 7, 0], [0, 0, 0, 1]);
    let is_tower = |x, y| usize::is_multiple_of(y * TOWERS_WIDTH + x, 97);
    map(name, TOWERS_WIDTH, TOWERS_ROWS, |x, y| if is_tower(x, y) { tower } else { lawn })
}
