//! Runs the job on a strip of the sample city that's 20 km wide.
mod common;
#[allow(dead_code)]
mod model;

use common::{read_cells, OUTPUTS};
use model::City;
use std::{env, fs, path::PathBuf};

/// The sample city's streets are one park, of millions of cells.
const STREETS: i32 = 1;

/// The model is too slow for all ten million cells, so it takes a sample of them and of the parks.
#[test]
#[ignore = "test/hosts.sh runs the job on the strip, and then this"]
fn the_sample_strip_is_the_models() {
    let folder = PathBuf::from(env::var_os("STRIP").unwrap());
    let city = City::read(&folder, 20_000);
    let size = city.existing.len();
    let edges = (0..size).step_by(city.width).flat_map(|first| [first, first + city.width - 1]);
    city.check_rasters(&folder, (0..size).step_by(1009).chain(edges));

    // Every park has a line, which counts its cells and adds up their minutes in the rasters.
    let csv = fs::read_to_string(folder.join("parks.csv")).unwrap();
    let (lines, parks): (Vec<_>, _) = (csv.lines().skip(1).collect(), city.cells_by_park());
    assert_eq!(lines.len(), parks.len());
    let rasters = OUTPUTS.map(|name| read_cells(&folder, name));
    let mut shared = Vec::new();
    for (line, (&park, cells)) in lines.iter().zip(&parks) {
        let total = |raster: &Vec<i32>| cells.iter().map(|&cell| i64::from(raster[cell])).sum::<i64>();
        let [before, after, lost] = rasters.each_ref().map(total);
        assert!(line.starts_with(&format!("{park},{},0,{before},{after},{lost},0,", cells.len())), "{line}");
        if park != STREETS && line.contains(' ') {
            shared.push((line, park, cells));
        }
    }

    // Of the parks that several towers shade, the model works out the first and the last in full.
    for (line, park, cells) in [shared[0], shared[shared.len() - 1]] {
        assert_eq!(*line, city.csv_line(park, cells));
    }
}
