//! Sets every cell and line that the job writes for a randomly drawn city beside the slow model's.
mod common;
mod model;

use common::job::run;
use common::maps::map;
use common::write_cells;
use model::{args, City, Figures};
use std::{collections::BTreeSet, path::PathBuf};

/// Writes a sloping city of blocks. A few have proposals, which build or demolish, and some are on parks.
fn draw_city(name: &str, width: usize, depth: usize, mut seed: u64) -> PathBuf {
    let mut below = |limit: usize| {
        seed = seed.wrapping_mul(6_364_136_223_846_793_005).wrapping_add(1_442_695_040_888_963_407);
        (seed >> 33) as usize % limit
    };

    // Each block is a list of cells, and a height in millimeters.
    let mut blocks = |count: usize, side: usize, height: usize| -> Vec<(Vec<usize>, i32)> {
        let block = |_| {
            let (x, y) = (below(width), below(depth));
            let (columns, rows) = (x..width.min(x + 1 + below(side)), y..depth.min(y + 1 + below(side)));
            (rows.flat_map(|y| columns.clone().map(move |x| y * width + x)).collect(), below(height) as i32)
        };

        (0..count).map(block).collect()
    };

    let size = width * depth;
    let ground: Vec<_> = (0..size).map(|cell| (cell % width + 2 * (cell / width)) as i32 - 3000).collect();
    let (mut existing, mut proposals, mut parks) = (ground.clone(), vec![0; size], vec![0; size]);
    for (cells, height) in blocks(size / 100, 10, 12_000) {
        cells.iter().for_each(|&cell| existing[cell] = ground[cell] + height);
    }

    let mut proposed = existing.clone();
    for (id, (cells, height)) in (1..).zip(blocks(size / 500, 8, 30_000)) {
        let height = if id % 3 == 0 { 0 } else { height };
        cells.iter().for_each(|&cell| (proposed[cell], proposals[cell]) = (ground[cell] + height, id));
    }

    // The numbers repeat, so that parks come in pieces.
    for (id, (cells, _)) in (1..=60).cycle().zip(blocks(size / 500, 16, 1)) {
        cells.iter().for_each(|&cell| parks[cell] = id);
    }

    let layers = [&existing, &proposed, &proposals, &parks];
    map(name, width, depth, |x, y| layers.map(|layer| layer[y * width + x]))
}

fn check_drawn_city(name: &str, width: usize, depth: usize, seed: u64) {
    let folder = draw_city(name, width, depth, seed);
    let csv = run(&folder, args(width)).unwrap();

    let city = City::read(&folder, width);
    city.check_rasters(&folder, 0..width * depth);
    assert_eq!(csv.lines().next(), Some("park,cells,changed_cells,before,after,lost,gained,shares,percents"));
    let lines: Vec<_> = csv.lines().skip(1).collect();
    let model: Vec<_> =
        city.cells_by_park().iter().map(|(&park, cells)| city.csv_line(park, cells)).collect();
    assert_eq!(lines, model);

    // The city has to try every figure: some park has none that's zero, and several shares.
    assert!(lines.iter().any(|line| !line.contains(",0,") && line.contains(' ')));
}

#[test]
fn every_cell_and_park_of_a_wide_city_is_the_models() {
    // The width is odd, so that the vector loops have cells left over.
    check_drawn_city("wide", 3001, 40, 1);
}

#[test]
fn every_cell_and_park_of_a_long_city_is_the_models() {
    check_drawn_city("long", 37, 3000, 2);
}

/// Runs the job twice more for each proposal, as a planner would have to without `--effects`.
#[test]
fn a_drawn_citys_effects_are_those_of_separate_runs() {
    let width = 151;
    let folder = draw_city("effects", width, 120, 3);

    // One more proposal sinks half the parks, since it takes that for `spared` to be negative.
    let mut city = City::read(&folder, width);
    for cell in (0..city.parks.len()).filter(|&cell| city.parks[cell] % 2 == 1) {
        (city.proposed[cell], city.proposals[cell]) = (city.existing[cell] - 3000, 1000);
    }

    write_cells(&folder, "proposed.i32", &city.proposed);
    write_cells(&folder, "proposals.u32", &city.proposals);
    let csv = run(&folder, args(width) + " --effects").unwrap();
    city.check_rasters(&folder, 0..city.existing.len());

    // Each park's `lost`, in the order of their numbers.
    let losses = |is_built: &dyn Fn(i32) -> bool| -> Vec<i64> {
        let heights =
            |cell: usize| if is_built(city.proposals[cell]) { &city.proposed } else { &city.existing };
        let proposed: Vec<_> = (0..city.existing.len()).map(|cell| heights(cell)[cell]).collect();
        write_cells(&folder, "proposed.i32", &proposed);
        let lost = |line: &str| line.split(',').nth(5).unwrap().parse().unwrap();
        run(&folder, args(width)).unwrap().lines().skip(1).map(lost).collect()
    };

    let runs: Vec<_> = BTreeSet::from_iter(&city.proposals)
        .into_iter()
        .map(|&id| (id, losses(&|other| other == id), losses(&|other| other != id)))
        .collect();

    let mut expected = Vec::new();
    for (i, (park, cells)) in city.cells_by_park().iter().enumerate() {
        let Figures { before, lost, shares, .. } = city.figures(cells);
        for (id, alone, without) in &runs {
            let (share, alone, spared) = (*shares.get(id).unwrap_or(&0), alone[i], lost - without[i]);
            if [share, alone, spared] != [0; 3] {
                expected.push(format!("{park},{id},{before},{lost},{share},{alone},{spared}"));
            }
        }
    }

    assert_eq!(csv.lines().skip(1).collect::<Vec<_>>(), expected);

    // The city has to have a proposal that's hidden, and one whose refusal would cost a park.
    assert!(expected.iter().any(|line| line.split(',').nth(4) == Some("0")));
    assert!(expected.iter().any(|line| line.contains('-')));
}
