//! Runs the job on the sample city: README.md's example, and a strip that's the largest map to meet the model.
mod common;
mod model;

use common::job::run;
use common::maps::sample_city;
use common::{files, read_cells, OUTPUTS};
use model::{args, City};
use std::collections::BTreeSet;
use std::{ffi::OsStr, fs, os::unix::ffi::OsStrExt, path::Path};

/// The strip is 20 km wide.
const WIDTH: usize = 20_000;

/// The sample city's streets are one park, of millions of cells.
const STREETS: i32 = 1;

#[test]
fn the_readmes_example_prints_what_it_shows() {
    let readme = include_str!("../../../README.md");
    assert!(readme.contains("--example sample_city target/city 400 800\n"));
    let folder = sample_city("readme", 400, 800);

    // It shows the whole of the first CSV, and the heading and three lines of the second.
    for (args, count) in [("400 1000 51.5 80", usize::MAX), ("400 1000 51.5 80 --effects", 4)] {
        assert!(readme.contains(&format!("cargo run --release target/city {args}\n")));
        let csv = run(&folder, args).unwrap();
        let block: String = csv.lines().take(count).map(|line| format!("    {line}\n")).collect();
        assert!(readme.contains(&format!("\n\n{block}\n")), "README.md doesn't show\n{block}");
    }
}

/// This is one test, since the strip takes seconds to run and 280 MB of disk.
#[test]
fn the_strips_figures_add_up_and_are_the_models_with_or_without_effects() {
    let folder = sample_city("strip", WIDTH, 500);
    let csv = run(&folder, args(WIDTH)).unwrap();
    let parks: Vec<_> = csv.lines().skip(1).map(ParkLine::parse).collect();
    check_sums(&parks);
    check_against_model(&folder, &csv);
    check_effects(&folder, &parks);
    fs::remove_dir_all(folder).unwrap();
}

#[test]
fn the_sample_city_can_be_written_to_a_folder_whose_name_isnt_utf_8() {
    let latin = sample_city(OsStr::from_bytes(b"sample_Z\xfcrich"), WIDTH, 1);
    let plain = sample_city("sample_Zurich", WIDTH, 2);
    assert!(read_cells(&latin, "existing.i32") == read_cells(&plain, "existing.i32")[..WIDTH]);
}

#[derive(Debug)]
struct ParkLine {
    park: i64,
    before: i64,
    after: i64,
    lost: i64,
    gained: i64,
    /// Each proposal's number, with its cell-minutes in the first list and its percentage in the second.
    shares: Vec<[i64; 2]>,
    percents: Vec<[i64; 2]>,
}

impl ParkLine {
    fn parse(line: &str) -> ParkLine {
        let [percents, shares, figures] = line.rsplitn(3, ',').collect::<Vec<_>>().try_into().unwrap();
        let [park, _cells, _changed_cells, before, after, lost, gained] = numbers(figures, ',');
        let pairs = |list: &str| list.split_terminator(' ').map(|pair| numbers(pair, '=')).collect();
        ParkLine { park, before, after, lost, gained, shares: pairs(shares), percents: pairs(percents) }
    }
}

fn numbers<const N: usize>(text: &str, separator: char) -> [i64; N] {
    let numbers: Vec<_> = text.split(separator).map(|number| number.parse().unwrap()).collect();
    numbers.try_into().unwrap()
}

/// The strip's 100 towers or more have to account for all that's lost, in cell-minutes and in percent.
fn check_sums(parks: &[ParkLine]) {
    let sum = |pairs: &[[i64; 2]]| pairs.iter().map(|[_, figure]| figure).sum::<i64>();
    let mut towers = BTreeSet::new();
    for line @ ParkLine { before, after, lost, gained, shares, percents, .. } in parks {
        assert_eq!((*after, *gained), (before - lost, 0), "{line:?}");
        assert_eq!((sum(shares), sum(percents)), (*lost, if *lost > 0 { 100 } else { 0 }), "{line:?}");
        assert_eq!(shares.len(), percents.len(), "{line:?}");
        for ([proposal, share], [same_proposal, percent]) in shares.iter().zip(percents) {
            assert!(proposal == same_proposal && (percent * lost - 100 * share).abs() < *lost, "{line:?}");
            towers.insert(proposal);
        }
    }

    assert!(towers.len() >= 100);
}

/// Figures can add up and still be wrong. The model is too slow for all ten million cells, so it takes a sample
/// of them and of the parks.
fn check_against_model(folder: &Path, csv: &str) {
    let city = City::read(folder, WIDTH);
    let size = city.existing.len();
    let edges = (0..size).step_by(city.width).flat_map(|first| [first, first + city.width - 1]);
    city.check_rasters(folder, (0..size).step_by(1009).chain(edges));

    // Every park has a line, which counts its cells and adds up their minutes in the rasters.
    let (lines, parks): (Vec<_>, _) = (csv.lines().skip(1).collect(), city.cells_by_park());
    assert_eq!(lines.len(), parks.len());
    let rasters = OUTPUTS.map(|name| read_cells(folder, name));
    let mut shared = Vec::new();
    for (line, (&park, cells)) in lines.iter().zip(&parks) {
        let total = |raster: &Vec<i32>| cells.iter().map(|&cell| i64::from(raster[cell])).sum::<i64>();
        let [before, after, lost] = rasters.each_ref().map(total);
        assert!(line.starts_with(&format!("{park},{},0,{before},{after},{lost},0,", cells.len())), "{line}");
        if park != STREETS && line.contains(' ') {
            shared.push((line, park, cells));
        }
    }

    // Of the parks that several towers shade, the model works out the first and the last in full.
    for (line, park, cells) in [shared[0], shared[shared.len() - 1]] {
        assert_eq!(*line, city.csv_line(park, cells));
    }
}

/// With effects, the strip has the same rasters, figures and shares. Nothing in it is lowered, so each share is
/// between what's spared and what's taken alone.
fn check_effects(folder: &Path, parks: &[ParkLine]) {
    let earlier = files(folder);
    let csv = run(folder, args(WIDTH) + " --effects").unwrap();
    assert!(files(folder) == earlier);

    let mut charged = Vec::new();
    for line in csv.lines().skip(1) {
        let [park, proposal, before, lost, share, alone, spared] = numbers(line, ',');
        assert!(0 <= spared && spared <= share && share <= alone, "{line}");
        if share > 0 {
            charged.push([park, proposal, before, lost, share]);
        }
    }

    let expected = parks.iter().flat_map(|line| {
        line.shares.iter().map(|&[proposal, share]| [line.park, proposal, line.before, line.lost, share])
    });

    assert_eq!(charged, expected.collect::<Vec<_>>());
}
