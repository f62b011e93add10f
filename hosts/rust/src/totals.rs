//! Each park's figures for the whole day, and the CSV that shows them.
use crate::Result;
use std::collections::BTreeMap;
use std::io::{self, Write};
use stet_shadows::{percents_of, Report};

/// Each park's totals, by its number.
pub type Parks = BTreeMap<u32, Totals>;

/// A park's figures, added up over the sweeps.
#[derive(Default)]
pub struct Totals {
    cells: i64,
    changed_cells: i64,
    before: i64,
    after: i64,
    lost: i64,
    gained: i64,
    shares: BTreeMap<u32, i64>,
    effects: BTreeMap<u32, EffectTotals>,
}

/// The figures of one proposal's `Effect` on a park, added up in the same way.
#[derive(Default, PartialEq)]
struct EffectTotals {
    share: i64,
    alone: i64,
    spared: i64,
}

impl Totals {
    pub fn add(&mut self, report: &Report) {
        // Every sweep sees the same cells, under different suns.
        (self.cells, self.changed_cells) = (report.cells, report.changed_cells);
        self.before += report.before;
        self.after += report.after;
        self.lost += report.lost;
        self.gained += report.gained;
        for share in &report.shares {
            *self.shares.entry(share.proposal).or_default() += share.lost;
        }

        for effect in &report.effects {
            let totals = self.effects.entry(effect.proposal).or_default();
            totals.share += effect.share;
            totals.alone += effect.alone;
            totals.spared += effect.spared;
        }
    }
}

pub fn print(parks: &Parks) -> Result<()> {
    let mut out = io::stdout().lock();
    writeln!(out, "park,cells,changed_cells,before,after,lost,gained,shares,percents")?;
    for (park, Totals { cells, changed_cells, before, after, lost, gained, shares, .. }) in parks {
        // A report's percentages are of one sweep, so the day's are worked out from its added shares.
        let losses: Vec<_> = shares.values().copied().collect();
        let [shares, percents] = [&losses, &percents_of(&losses)?].map(|figures| {
            let pairs = shares.keys().zip(figures).map(|(proposal, figure)| format!("{proposal}={figure}"));
            pairs.collect::<Vec<_>>().join(" ")
        });

        writeln!(out, "{park},{cells},{changed_cells},{before},{after},{lost},{gained},{shares},{percents}")?;
    }

    Ok(())
}

pub fn print_effects(parks: &Parks) -> Result<()> {
    let mut out = io::stdout().lock();
    writeln!(out, "park,proposal,park_before,park_lost,share,alone,spared")?;
    for (park, Totals { before, lost, effects, .. }) in parks {
        // What one sweep spares, the other may cost, so a day's figures can all be 0.
        let listed = effects.iter().filter(|(_, totals)| **totals != EffectTotals::default());
        for (proposal, EffectTotals { share, alone, spared }) in listed {
            writeln!(out, "{park},{proposal},{before},{lost},{share},{alone},{spared}")?;
        }
    }

    Ok(())
}
