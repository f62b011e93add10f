//! Sets what the built job writes beside a slow, plain model, which holds the whole map and looks
//! from a cell toward each sun. This covers what proofs can't: the compiled library's vector loops
//! and threads, the crossing from Rust, and the job's own adding up of its two sweeps.
mod common;
#[path = "../src/solar.rs"]
mod solar;

use common::job::run;
use common::maps::map;
use common::{read_cells, write_cells, INPUTS, OUTPUTS};
use solar::Edge;
use std::collections::{BTreeMap, BTreeSet};
use std::path::{Path, PathBuf};
use std::{env, fs};
use stet_shadows::Sun;

/// London at midsummer has 66 suns, on both sides of the map.
const LATITUDE: f64 = 51.5;
const DAY: u32 = 172;

/// The sample city's streets are one park, of millions of cells.
const STREETS: i32 = 1;

struct City {
    width: usize,
    existing: Vec<i32>,
    proposed: Vec<i32>,
    proposals: Vec<i32>,
    parks: Vec<i32>,
    highest: i64,
    suns: Vec<(Edge, Sun)>,
}

/// The minutes of one cell, or of several added up.
#[derive(Default)]
struct Figures {
    cells: i64,
    changed_cells: i64,
    before: i64,
    after: i64,
    lost: i64,
    gained: i64,
    shares: BTreeMap<i32, i64>,
}

impl City {
    fn read(folder: &Path, width: usize) -> City {
        let [existing, proposed, proposals, parks] = INPUTS.map(|name| read_cells(folder, name));
        let highest = i64::from(*existing.iter().chain(&proposed).max().unwrap());
        let suns_from = |edge| solar::suns(LATITUDE, DAY, 1000, edge).into_iter().map(move |sun| (edge, sun));
        let suns = suns_from(Edge::South).chain(suns_from(Edge::North)).collect();
        City { width, existing, proposed, proposals, parks, highest, suns }
    }

    /// Returns the cells between a cell and the sun, nearest first, and how far the ray descends from each.
    fn line_of_sight(&self, cell: usize, edge: Edge, sun: &Sun) -> Vec<(usize, i64)> {
        let (width, depth) = (self.width as i64, (self.existing.len() / self.width) as i64);
        let from_edge = |y| if edge == Edge::North { y } else { depth - 1 - y };
        let (x, y) = (cell as i64 % width, from_edge(cell as i64 / width));

        // A ray's position counts from just outside the map.
        let length = sun.columns.abs().max(sun.rows);
        let column = if sun.columns > 0 { x } else { width - 1 - x };
        let here = 1 + if sun.columns.abs() <= sun.rows { y } else { column };
        let nearest = |amount: i64, n: i64| (2 * amount * n + length) / (2 * length);

        let lowest = i64::from(self.existing[cell].min(self.proposed[cell]));
        let mut cells = Vec::new();
        for there in (1..here).rev() {
            let moved = |amount| nearest(amount, here) - nearest(amount, there);
            let (x, y) = (x - sun.columns.signum() * moved(sun.columns.abs()), y - moved(sun.rows));
            if !(0..width).contains(&x) || y < 0 || lowest + moved(sun.drop) > self.highest {
                break;
            }

            cells.push(((from_edge(y) * width + x) as usize, moved(sun.drop)));
        }

        cells
    }

    fn is_built_over(&self, cell: usize) -> bool {
        self.parks[cell] != 0 && self.proposed[cell] > self.existing[cell]
    }

    fn add_cell(&self, cell: usize, figures: &mut Figures) {
        figures.cells += 1;
        figures.changed_cells += i64::from(self.existing[cell] != self.proposed[cell]);
        for (edge, sun) in &self.suns {
            let line = self.line_of_sight(cell, *edge, sun);
            let lights = |heights: &[i32]| {
                line.iter().all(|&(other, descent)| i64::from(heights[other] - heights[cell]) <= descent)
            };

            let (was_lit, minutes) = (lights(&self.existing), sun.minutes);
            let is_lit = !self.is_built_over(cell) && lights(&self.proposed);
            let minutes_if = |condition| if condition { i64::from(minutes) } else { 0 };
            figures.before += minutes_if(was_lit);
            figures.after += minutes_if(is_lit);
            figures.gained += minutes_if(is_lit && !was_lit);
            if was_lit && !is_lit {
                figures.lost += i64::from(minutes);
                *figures.shares.entry(self.culprit(cell, &line)).or_default() += i64::from(minutes);
            }
        }
    }

    /// The highest shadow over today's surface, and then the nearest. With none, the cell was lowered.
    /// A cell that's built over answers for itself.
    fn culprit(&self, cell: usize, line: &[(usize, i64)]) -> i32 {
        if self.is_built_over(cell) {
            return self.proposals[cell];
        }

        let (mut highest, mut caster) = (i64::from(self.existing[cell]), cell);
        for &(other, descent) in line {
            let shadow = i64::from(self.proposed[other]) - descent;
            if shadow > highest {
                (highest, caster) = (shadow, other);
            }
        }

        self.proposals[caster]
    }

    fn cells_by_park(&self) -> BTreeMap<i32, Vec<usize>> {
        let mut cells = BTreeMap::<_, Vec<_>>::new();
        for (cell, &park) in self.parks.iter().enumerate().filter(|(_, &park)| park != 0) {
            cells.entry(park).or_default().push(cell);
        }

        cells
    }

    fn csv_line(&self, park: i32, cells: &[usize]) -> String {
        let mut figures = Figures::default();
        cells.iter().for_each(|&cell| self.add_cell(cell, &mut figures));
        let Figures { cells, changed_cells, before, after, lost, gained, shares } = figures;

        // Each share is rounded down. Then those that were cut the most, or the lower numbers in a tie,
        // are rounded up instead, as many as it takes to make 100.
        let left = 100 - shares.values().map(|share| 100 * share / lost).sum::<i64>();
        let rank = |id: &i32| (100 * shares[id] % lost, -id);
        let is_rounded_up = |id| shares.keys().filter(|other| rank(other) > rank(id)).count() < left as usize;
        let percent = |(id, share)| format!("{id}={}", 100 * share / lost + i64::from(is_rounded_up(id)));
        let percents = shares.iter().map(percent).collect::<Vec<_>>().join(" ");

        let shares: Vec<_> = shares.iter().map(|(proposal, lost)| format!("{proposal}={lost}")).collect();
        let shares = shares.join(" ");
        format!("{park},{cells},{changed_cells},{before},{after},{lost},{gained},{shares},{percents}")
    }

    fn check_rasters(&self, folder: &Path, cells: impl Iterator<Item = usize>) {
        let rasters = OUTPUTS.map(|name| read_cells(folder, name));
        for cell in cells {
            let mut figures = Figures::default();
            self.add_cell(cell, &mut figures);
            let written = rasters.each_ref().map(|raster| i64::from(raster[cell]));
            let (x, y) = (cell % self.width, cell / self.width);
            assert_eq!(written, [figures.before, figures.after, figures.lost], "column {x} of row {y}");
        }
    }
}

/// Writes a sloping city of blocks. A few have proposals, which build or demolish, and some are on parks.
fn draw_city(name: &str, width: usize, depth: usize, mut seed: u64) -> PathBuf {
    let mut below = |limit: usize| {
        seed = seed.wrapping_mul(6_364_136_223_846_793_005).wrapping_add(1_442_695_040_888_963_407);
        (seed >> 33) as usize % limit
    };

    // Each block is a list of cells, and a height in millimeters.
    let mut blocks = |count: usize, side: usize, height: usize| -> Vec<(Vec<usize>, i32)> {
        let block = |_| {
            let (x, y) = (below(width), below(depth));
            let (columns, rows) = (x..width.min(x + 1 + below(side)), y..depth.min(y + 1 + below(side)));
            (rows.flat_map(|y| columns.clone().map(move |x| y * width + x)).collect(), below(height) as i32)
        };

        (0..count).map(block).collect()
    };

    let size = width * depth;
    let ground: Vec<_> = (0..size).map(|cell| (cell % width + 2 * (cell / width)) as i32 - 3000).collect();
    let (mut existing, mut proposals, mut parks) = (ground.clone(), vec![0; size], vec![0; size]);
    for (cells, height) in blocks(size / 100, 10, 12_000) {
        cells.iter().for_each(|&cell| existing[cell] = ground[cell] + height);
    }

    let mut proposed = existing.clone();
    for (id, (cells, height)) in (1..).zip(blocks(size / 500, 8, 30_000)) {
        let height = if id % 3 == 0 { 0 } else { height };
        cells.iter().for_each(|&cell| (proposed[cell], proposals[cell]) = (ground[cell] + height, id));
    }

    // The numbers repeat, so that parks come in pieces.
    for (id, (cells, _)) in (1..=60).cycle().zip(blocks(size / 500, 16, 1)) {
        cells.iter().for_each(|&cell| parks[cell] = id);
    }

    let layers = [&existing, &proposed, &proposals, &parks];
    map(name, width, depth, |x, y| layers.map(|layer| layer[y * width + x]))
}

/// Returns the job's arguments for the model's place and day.
fn args(width: usize) -> String {
    format!("{width} 1000 {LATITUDE} {DAY}")
}

fn check_drawn_city(name: &str, width: usize, depth: usize, seed: u64) {
    let folder = draw_city(name, width, depth, seed);
    let csv = run(&folder, args(width)).unwrap();

    let city = City::read(&folder, width);
    city.check_rasters(&folder, 0..width * depth);
    assert_eq!(csv.lines().next(), Some("park,cells,changed_cells,before,after,lost,gained,shares,percents"));
    let lines: Vec<_> = csv.lines().skip(1).collect();
    let model: Vec<_> =
        city.cells_by_park().iter().map(|(&park, cells)| city.csv_line(park, cells)).collect();
    assert_eq!(lines, model);

    // The city has to try every figure: some park has none that's zero, and several shares.
    assert!(lines.iter().any(|line| !line.contains(",0,") && line.contains(' ')));
}

#[test]
fn every_cell_and_park_of_a_wide_city_is_the_models() {
    // The width is odd, so that the vector loops have cells left over.
    check_drawn_city("wide", 3001, 40, 1);
}

#[test]
fn every_cell_and_park_of_a_long_city_is_the_models() {
    check_drawn_city("long", 37, 3000, 2);
}

/// Runs the job twice more for each proposal, as a planner would have to without `--effects`.
#[test]
fn a_drawn_citys_effects_are_those_of_separate_runs() {
    let width = 151;
    let folder = draw_city("effects", width, 120, 3);

    // One more proposal sinks half the parks, since it takes that for `spared` to be negative.
    let mut city = City::read(&folder, width);
    for cell in (0..city.parks.len()).filter(|&cell| city.parks[cell] % 2 == 1) {
        (city.proposed[cell], city.proposals[cell]) = (city.existing[cell] - 3000, 1000);
    }

    write_cells(&folder, "proposed.i32", &city.proposed);
    write_cells(&folder, "proposals.u32", &city.proposals);
    let csv = run(&folder, args(width) + " --effects").unwrap();
    city.check_rasters(&folder, 0..city.existing.len());

    // Each park's `lost`, in the order of their numbers.
    let losses = |is_built: &dyn Fn(i32) -> bool| -> Vec<i64> {
        let heights =
            |cell: usize| if is_built(city.proposals[cell]) { &city.proposed } else { &city.existing };
        let proposed: Vec<_> = (0..city.existing.len()).map(|cell| heights(cell)[cell]).collect();
        write_cells(&folder, "proposed.i32", &proposed);
        let lost = |line: &str| line.split(',').nth(5).unwrap().parse().unwrap();
        run(&folder, args(width)).unwrap().lines().skip(1).map(lost).collect()
    };

    let runs: Vec<_> = BTreeSet::from_iter(&city.proposals)
        .into_iter()
        .map(|&id| (id, losses(&|other| other == id), losses(&|other| other != id)))
        .collect();

    let mut expected = Vec::new();
    for (i, (park, cells)) in city.cells_by_park().iter().enumerate() {
        let mut figures = Figures::default();
        cells.iter().for_each(|&cell| city.add_cell(cell, &mut figures));
        let Figures { before, lost, shares, .. } = figures;
        for (id, alone, without) in &runs {
            let (share, alone, spared) = (*shares.get(id).unwrap_or(&0), alone[i], lost - without[i]);
            if [share, alone, spared] != [0; 3] {
                expected.push(format!("{park},{id},{before},{lost},{share},{alone},{spared}"));
            }
        }
    }

    assert_eq!(csv.lines().skip(1).collect::<Vec<_>>(), expected);

    // The city has to have a proposal that's hidden, and one whose refusal would cost a park.
    assert!(expected.iter().any(|line| line.split(',').nth(4) == Some("0")));
    assert!(expected.iter().any(|line| line.contains('-')));
}

/// The model is too slow for all ten million cells, so it takes a sample of them and of the parks.
#[test]
#[ignore = "test/hosts.sh runs the job on the strip, and then this"]
fn the_sample_strip_is_the_models() {
    let folder = PathBuf::from(env::var_os("STRIP").unwrap());
    let city = City::read(&folder, 20_000);
    let size = city.existing.len();
    let edges = (0..size).step_by(city.width).flat_map(|first| [first, first + city.width - 1]);
    city.check_rasters(&folder, (0..size).step_by(1009).chain(edges));

    // Every park has a line, which counts its cells and adds up their minutes in the rasters.
    let csv = fs::read_to_string(folder.join("parks.csv")).unwrap();
    let (lines, parks): (Vec<_>, _) = (csv.lines().skip(1).collect(), city.cells_by_park());
    assert_eq!(lines.len(), parks.len());
    let rasters = OUTPUTS.map(|name| read_cells(&folder, name));
    let mut shared = Vec::new();
    for (line, (&park, cells)) in lines.iter().zip(&parks) {
        let total = |raster: &Vec<i32>| cells.iter().map(|&cell| i64::from(raster[cell])).sum::<i64>();
        let [before, after, lost] = rasters.each_ref().map(total);
        assert!(line.starts_with(&format!("{park},{},0,{before},{after},{lost},0,", cells.len())), "{line}");
        if park != STREETS && line.contains(' ') {
            shared.push((line, park, cells));
        }
    }

    // Of the parks that several towers shade, the model works out the first and the last in full.
    for (line, park, cells) in [shared[0], shared[shared.len() - 1]] {
        assert_eq!(*line, city.csv_line(park, cells));
    }
}
