//! Streams a city's rasters through the library for one day, and prints what each park loses as CSV.
//! With `--effects`, it prints what each proposal does to each park instead.
mod folder;
mod inputs;
mod outputs;
mod raster;
mod solar;

use folder::Folder;
use inputs::Inputs;
use outputs::Outputs;
use solar::Edge;
use std::collections::BTreeMap;
use std::ffi::{OsStr, OsString};
use std::io::{self, Write};
use std::{error::Error, fmt::Display, ops::RangeInclusive, path::Path, process::ExitCode, str::FromStr};
use stet_shadows::{percents_of, Mapper, Park, Report};

type Result<T> = std::result::Result<T, Box<dyn Error>>;

/// A park's figures, added up over the sweeps.
#[derive(Default)]
struct Totals {
    cells: i64,
    changed_cells: i64,
    before: i64,
    after: i64,
    lost: i64,
    gained: i64,
    shares: BTreeMap<u32, i64>,
    /// Each proposal's share, what it takes alone, and what refusing it would spare.
    effects: BTreeMap<u32, [i64; 3]>,
}

impl Totals {
    fn add(&mut self, report: &Report) {
        // Every sweep sees the same cells, under different suns.
        (self.cells, self.changed_cells) = (report.cells, report.changed_cells);
        self.before += report.before;
        self.after += report.after;
        self.lost += report.lost;
        self.gained += report.gained;
        for share in &report.shares {
            *self.shares.entry(share.proposal).or_default() += share.lost;
        }

        for effect in &report.effects {
            let [share, alone, spared] = self.effects.entry(effect.proposal).or_default();
            *share += effect.share;
            *alone += effect.alone;
            *spared += effect.spared;
        }
    }
}

fn main() -> ExitCode {
    match run(&std::env::args_os().skip(1).collect::<Vec<_>>()) {
        Ok(()) => ExitCode::SUCCESS,
        Err(error) => {
            // eprintln! would panic if this can't be written either.
            let _ = writeln!(io::stderr(), "{error}");
            ExitCode::FAILURE
        }
    }
}

fn run(args: &[OsString]) -> Result<()> {
    let (args, has_effects) = match args.split_last() {
        Some((last, others)) if last == "--effects" => (others, true),
        _ => (args, false),
    };

    let [folder, width, cell_mm, latitude, day] = args else {
        return Err("usage: shadow_job FOLDER WIDTH CELL_MM LATITUDE DAY_OF_YEAR [--effects]".into());
    };

    let width = number("WIDTH", width, 1..=u32::MAX)?;
    let cell_mm = number("CELL_MM", cell_mm, 1..=1_000_000)?;
    let latitude = number("LATITUDE", latitude, -90.0..=90.0)?;
    let day = number("DAY_OF_YEAR", day, 1..=366)?;

    let folder = Folder::enter(Path::new(folder))?;
    let mut inputs = Inputs::open(&folder, width)?;
    let mut outputs = Outputs::create(&folder, width, inputs.rows)?;
    let mut totals = BTreeMap::<u32, Totals>::new();

    // A summer sun shines from both sides in one day. Each side gets a sweep, and their minutes add up.
    for edge in [Edge::South, Edge::North] {
        // The south sweep always runs, so that a polar night's parks are still checked and listed.
        let suns = solar::suns(latitude, day, cell_mm, edge);
        if suns.is_empty() && edge == Edge::North {
            continue;
        }

        let begin = if has_effects { Mapper::with_effects } else { Mapper::new };
        let begin = |parks: &[Park]| Ok(begin(width as usize, &suns, parks)?);
        if let Err(error) = sweep(edge, begin, &mut inputs, &mut outputs, &mut totals) {
            // A row may only have been refused because it was a mix of two maps.
            inputs.check_times()?;
            inputs.check_cells()?;
            return Err(error);
        }
    }

    // Syncing can take seconds, so the last look at the inputs comes after it.
    outputs.sync()?;
    inputs.check_times()?;

    // This comes first, so that neither the rasters nor the next run wait for whoever reads the CSV.
    outputs.publish()?;
    let printed = if has_effects { print_effects(&totals) } else { print(&totals) };
    printed.map_err(|error| {
        format!("the rasters were replaced, but the CSV couldn't be written: {error}").into()
    })
}

/// Pushes every row from one edge, and adds what comes back to the drafts and the totals.
fn sweep(
    edge: Edge,
    begin: impl Fn(&[Park]) -> Result<Mapper>,
    inputs: &mut Inputs,
    outputs: &mut Outputs,
    totals: &mut BTreeMap<u32, Totals>,
) -> Result<()> {
    let rows = inputs.rows;
    let order = (0..rows).map(|n| if edge == Edge::North { n } else { rows - 1 - n });
    let mut mapper = begin(&list_parks(inputs, order.clone())?)?;
    for y in order {
        let output = mapper.push(&inputs.row(y)?).map_err(|error| format!("row {y}: {error}"))?;
        outputs.add(y, &output.light)?;
        for report in &output.passed {
            totals.entry(report.park).or_default().add(report);
        }
    }

    Ok(mapper.finish()?)
}

fn number<T: FromStr + PartialOrd + Display>(
    name: &str,
    text: &OsStr,
    range: RangeInclusive<T>,
) -> Result<T> {
    let value = text.to_str().and_then(|text| text.parse().ok()).filter(|value| range.contains(value));
    value.ok_or_else(|| format!("{name} has to be from {} to {}", range.start(), range.end()).into())
}

/// Finds each park's last row, in the order of a sweep.
fn list_parks(inputs: &mut Inputs, order: impl Iterator<Item = u64>) -> io::Result<Vec<Park>> {
    let mut last_rows = BTreeMap::new();
    for (n, y) in order.enumerate() {
        let mut ids = inputs.parks(y)?;
        ids.dedup();
        last_rows.extend(ids.into_iter().filter(|&id| id != 0).map(|id| (id, n)));
    }

    Ok(last_rows.into_iter().map(|(id, last_row)| Park { id, last_row }).collect())
}

fn print(totals: &BTreeMap<u32, Totals>) -> Result<()> {
    let mut out = io::stdout().lock();
    writeln!(out, "park,cells,changed_cells,before,after,lost,gained,shares,percents")?;
    for (park, Totals { cells, changed_cells, before, after, lost, gained, shares, .. }) in totals {
        // A report's percentages are of one sweep, so the day's are worked out from its added shares.
        let losses: Vec<_> = shares.values().copied().collect();
        let [shares, percents] = [&losses, &percents_of(&losses)?].map(|figures| {
            let pairs = shares.keys().zip(figures).map(|(proposal, figure)| format!("{proposal}={figure}"));
            pairs.collect::<Vec<_>>().join(" ")
        });

        writeln!(out, "{park},{cells},{changed_cells},{before},{after},{lost},{gained},{shares},{percents}")?;
    }

    Ok(())
}

fn print_effects(totals: &BTreeMap<u32, Totals>) -> Result<()> {
    let mut out = io::stdout().lock();
    writeln!(out, "park,proposal,park_before,park_lost,share,alone,spared")?;
    for (park, Totals { before, lost, effects, .. }) in totals {
        // What one sweep spares, the other may cost, so a day's figures can all be 0.
        for (proposal, [share, alone, spared]) in effects.iter().filter(|(_, figures)| **figures != [0; 3]) {
            writeln!(out, "{park},{proposal},{before},{lost},{share},{alone},{spared}")?;
        }
    }

    Ok(())
}
