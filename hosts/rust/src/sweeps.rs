//! Pushes the map through the library.
use crate::solar::{self, Edge};
use crate::{args::Args, inputs::Inputs, outputs::Outputs, totals::Parks, Result};
use std::{collections::BTreeMap, io};
use stet_shadows::{Mapper, Park, Sun};

/// Adds the day's minutes to the drafts, and returns the parks' totals.
pub fn sweep_day(args: &Args, inputs: &mut Inputs, outputs: &mut Outputs) -> Result<Parks> {
    let mut parks = Parks::new();

    // A summer sun shines from both sides in one day. Each side gets a sweep, and their minutes add up.
    for edge in [Edge::South, Edge::North] {
        // The south sweep always runs, so that a polar night's parks are still checked and listed.
        let suns = solar::suns(args.latitude, args.day, args.cell_mm, edge);
        if suns.is_empty() && edge == Edge::North {
            continue;
        }

        if let Err(error) = sweep(args, edge, &suns, inputs, outputs, &mut parks) {
            // A row may only have been refused because it was a mix of two maps. That's then the error to give.
            inputs.check_unchanged()?;
            return Err(error);
        }
    }

    Ok(parks)
}

/// Pushes every row from one edge, and adds what comes back to the drafts and the parks' totals.
fn sweep(
    args: &Args,
    edge: Edge,
    suns: &[Sun],
    inputs: &mut Inputs,
    outputs: &mut Outputs,
    parks: &mut Parks,
) -> Result<()> {
    let rows = inputs.rows;
    let order = (0..rows).map(|n| if edge == Edge::North { n } else { rows - 1 - n });
    let new_mapper = if args.has_effects { Mapper::with_effects } else { Mapper::new };
    let mut mapper = new_mapper(args.width as usize, suns, &list_parks(inputs, order.clone())?)?;
    inputs.checked_rows(order, |y, row, bytes| {
        let output = mapper.push(row).map_err(|error| format!("row {y}: {error}"))?;
        outputs.add(y, &output.light, bytes)?;
        for report in &output.passed {
            parks.entry(report.park).or_default().add(report);
        }

        Ok(())
    })?;

    Ok(mapper.finish()?)
}

/// Finds each park's last row, in the order of a sweep.
fn list_parks(inputs: &mut Inputs, order: impl Iterator<Item = u64>) -> io::Result<Vec<Park>> {
    let mut last_rows = BTreeMap::new();
    inputs.checked_parks(order, |n, ids| {
        let ids = ids.chunk_by(u32::eq).map(|run| run[0]);
        last_rows.extend(ids.filter(|&id| id != 0).map(|id| (id, n)));
    })?;

    Ok(last_rows.into_iter().map(|(id, last_row)| Park { id, last_row }).collect())
}
