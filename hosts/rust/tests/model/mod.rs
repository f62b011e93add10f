//! A slow, plain model, which holds the whole map and looks from a cell toward each sun. Setting the job beside
//! it covers what proofs can't: the compiled library's vector loops and threads, the crossing from Rust, and
//! the job's own adding up of its two sweeps.
#[path = "../../src/solar.rs"]
mod solar;

use crate::common::{read_cells, INPUTS, OUTPUTS};
use solar::Edge;
use std::{collections::BTreeMap, path::Path};
use stet_shadows::Sun;

/// London at midsummer has 66 suns, on both sides of the map.
const LATITUDE: f64 = 51.5;
const DAY: u32 = 172;

/// Returns the job's arguments for the model's place and day.
pub fn args(width: usize) -> String {
    format!("{width} 1000 {LATITUDE} {DAY}")
}

pub struct City {
    pub width: usize,
    pub existing: Vec<i32>,
    pub proposed: Vec<i32>,
    pub proposals: Vec<i32>,
    pub parks: Vec<i32>,
    highest: i64,
    suns: Vec<(Edge, Sun)>,
}

/// The minutes of one cell, or of several added up.
#[derive(Default)]
pub struct Figures {
    cells: i64,
    changed_cells: i64,
    pub before: i64,
    after: i64,
    pub lost: i64,
    gained: i64,
    pub shares: BTreeMap<i32, i64>,
}

impl City {
    pub fn read(folder: &Path, width: usize) -> City {
        let [existing, proposed, proposals, parks] = INPUTS.map(|name| read_cells(folder, name));
        let highest = i64::from(*existing.iter().chain(&proposed).max().unwrap());
        let suns_from = |edge| solar::suns(LATITUDE, DAY, 1000, edge).into_iter().map(move |sun| (edge, sun));
        let suns = suns_from(Edge::South).chain(suns_from(Edge::North)).collect();
        City { width, existing, proposed, proposals, parks, highest, suns }
    }

    /// Returns the cells between a cell and the sun, nearest first, and how far the ray descends from each.
    fn line_of_sight(&self, cell: usize, edge: Edge, sun: &Sun) -> Vec<(usize, i64)> {
        let (width, depth) = (self.width as i64, (self.existing.len() / self.width) as i64);
        let from_edge = |y| if edge == Edge::North { y } else { depth - 1 - y };
        let (x, y) = (cell as i64 % width, from_edge(cell as i64 / width));

        // A ray's position counts from just outside the map.
        let length = sun.columns.abs().max(sun.rows);
        let column = if sun.columns > 0 { x } else { width - 1 - x };
        let here = 1 + if sun.columns.abs() <= sun.rows { y } else { column };
        let nearest = |amount: i64, n: i64| (2 * amount * n + length) / (2 * length);

        let lowest = i64::from(self.existing[cell].min(self.proposed[cell]));
        let mut cells = Vec::new();
        for there in (1..here).rev() {
            let moved = |amount| nearest(amount, here) - nearest(amount, there);
            let (x, y) = (x - sun.columns.signum() * moved(sun.columns.abs()), y - moved(sun.rows));
            if !(0..width).contains(&x) || y < 0 || lowest + moved(sun.drop) > self.highest {
                break;
            }

            cells.push(((from_edge(y) * width + x) as usize, moved(sun.drop)));
        }

        cells
    }

    fn is_built_over(&self, cell: usize) -> bool {
        self.parks[cell] != 0 && self.proposed[cell] > self.existing[cell]
    }

    fn add_cell(&self, cell: usize, figures: &mut Figures) {
        figures.cells += 1;
        figures.changed_cells += i64::from(self.existing[cell] != self.proposed[cell]);
        for (edge, sun) in &self.suns {
            let line = self.line_of_sight(cell, *edge, sun);
            let lights = |heights: &[i32]| {
                line.iter().all(|&(other, descent)| i64::from(heights[other] - heights[cell]) <= descent)
            };

            let (was_lit, minutes) = (lights(&self.existing), sun.minutes);
            let is_lit = !self.is_built_over(cell) && lights(&self.proposed);
            let minutes_if = |condition| if condition { i64::from(minutes) } else { 0 };
            figures.before += minutes_if(was_lit);
            figures.after += minutes_if(is_lit);
            figures.gained += minutes_if(is_lit && !was_lit);
            if was_lit && !is_lit {
                figures.lost += i64::from(minutes);
                *figures.shares.entry(self.culprit(cell, &line)).or_default() += i64::from(minutes);
            }
        }
    }

    /// The highest shadow over today's surface, and then the nearest. With none, the cell was lowered.
    /// A cell that's built over answers for itself.
    fn culprit(&self, cell: usize, line: &[(usize, i64)]) -> i32 {
        if self.is_built_over(cell) {
            return self.proposals[cell];
        }

        let (mut highest, mut caster) = (i64::from(self.existing[cell]), cell);
        for &(other, descent) in line {
            let shadow = i64::from(self.proposed[other]) - descent;
            if shadow > highest {
                (highest, caster) = (shadow, other);
            }
        }

        self.proposals[caster]
    }

    pub fn cells_by_park(&self) -> BTreeMap<i32, Vec<usize>> {
        let mut cells = BTreeMap::<_, Vec<_>>::new();
        for (cell, &park) in self.parks.iter().enumerate().filter(|(_, &park)| park != 0) {
            cells.entry(park).or_default().push(cell);
        }

        cells
    }

    pub fn figures(&self, cells: &[usize]) -> Figures {
        let mut figures = Figures::default();
        cells.iter().for_each(|&cell| self.add_cell(cell, &mut figures));
        figures
    }

    pub fn csv_line(&self, park: i32, cells: &[usize]) -> String {
        let Figures { cells, changed_cells, before, after, lost, gained, shares } = self.figures(cells);

        // Each share is rounded down. Then those that were cut the most, or the lower numbers in a tie,
        // are rounded up instead, as many as it takes to make 100.
        let left = 100 - shares.values().map(|share| 100 * share / lost).sum::<i64>();
        let rank = |id: &i32| (100 * shares[id] % lost, -id);
        let is_rounded_up = |id| shares.keys().filter(|other| rank(other) > rank(id)).count() < left as usize;
        let percent = |(id, share)| format!("{id}={}", 100 * share / lost + i64::from(is_rounded_up(id)));
        let percents = shares.iter().map(percent).collect::<Vec<_>>().join(" ");

        let shares: Vec<_> = shares.iter().map(|(proposal, lost)| format!("{proposal}={lost}")).collect();
        let shares = shares.join(" ");
        format!("{park},{cells},{changed_cells},{before},{after},{lost},{gained},{shares},{percents}")
    }

    pub fn check_rasters(&self, folder: &Path, cells: impl Iterator<Item = usize>) {
        let rasters = OUTPUTS.map(|name| read_cells(folder, name));
        for cell in cells {
            let figures = self.figures(&[cell]);
            let written = rasters.each_ref().map(|raster| i64::from(raster[cell]));
            let (x, y) = (cell % self.width, cell / self.width);
            assert_eq!(written, [figures.before, figures.after, figures.lost], "column {x} of row {y}");
        }
    }
}
