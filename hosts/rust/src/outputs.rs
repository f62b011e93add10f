//! The rasters that a run writes. They're drafts until the run is complete, so that no part of one is taken
//! for a result.
use crate::folder::{Folder, Place};
use crate::raster::Raster;
use crate::results::{self, NAMES};
use crate::turn::Turn;
use std::io;
use stet_shadows::Light;

/// Dropping this clears up the folder, and then ends the run's turn.
pub struct Outputs<'a> {
    folder: &'a Folder,
    drafts: Vec<Raster>,
    _turn: Turn,
}

impl<'a> Outputs<'a> {
    /// Waits for any other run in the folder, and then starts each draft at zero.
    pub fn create(folder: &'a Folder, width: u32, rows: u64) -> io::Result<Self> {
        let mut outputs = Outputs { folder, drafts: Vec::new(), _turn: Turn::wait_for(folder)? };
        results::remove_old_sets(folder);
        for place in draft_places(folder) {
            place.remove()?; // A run that was killed leaves its drafts.
            outputs.drafts.push(Raster::create(&place, width, rows)?);
        }

        Ok(outputs)
    }

    /// Adds one sweep's minutes to a row. `bytes` is just room to work in.
    pub fn add(&mut self, y: u64, light: &Light, bytes: &mut Vec<u8>) -> io::Result<()> {
        let minutes = [&light.before, &light.after, &light.lost];
        self.drafts.iter_mut().zip(minutes).try_for_each(|(draft, minutes)| draft.add(y, minutes, bytes))
    }

    pub fn sync(&self) -> io::Result<()> {
        self.drafts.iter().try_for_each(Raster::sync)
    }

    /// Puts the drafts, which have to be synced, in place of the last results, and lets the next run begin.
    /// If that fails, the last results are put back, or the error says where they are.
    pub fn publish(self) -> io::Result<()> {
        let replaced = results::replace(self.folder, draft_places(self.folder));
        drop(self); // The old rasters have only been set aside. This removes them, if the new ones are in place.
        replaced
    }
}

impl Drop for Outputs<'_> {
    /// A draft that can't be removed isn't reported, since a run that left drafts has an error already.
    fn drop(&mut self) {
        results::remove_old_sets(self.folder);
        for place in draft_places(self.folder) {
            let _ = place.remove();
        }
    }
}

fn draft_places(folder: &Folder) -> [Place; 3] {
    NAMES.map(|name| folder.place(&format!("{name}.partial")))
}
