//! The rasters that a run writes. They're drafts until the run is complete, so that no part of one is taken
//! for a result. Runs in the same folder take turns, or they'd add to each other's cells.
use crate::folder::{Folder, Place};
use crate::raster::Raster;
use std::fs::{self, File, OpenOptions};
use std::io::{self, ErrorKind};
use stet_shadows::Light;

const NAMES: [&str; 3] = ["before.u32", "after.u32", "lost.u32"];

pub struct Outputs {
    results: [Place; 3],
    draft_places: [Place; 3],
    drafts: Vec<Raster>,
    /// The folder is this run's until these are closed.
    _locks: [File; 2],
}

impl Outputs {
    /// Waits for any other run in the folder, and then starts each draft at zero.
    pub fn create(folder: &Folder, width: u32, rows: u64) -> io::Result<Outputs> {
        let places = |ending| NAMES.map(|name| folder.place(&format!("{name}{ending}")));
        let (results, draft_places) = (places(""), places(".partial"));
        let mut outputs = Outputs { results, draft_places, drafts: Vec::new(), _locks: lock(folder)? };
        for place in &outputs.draft_places {
            remove(place)?; // A run that was killed leaves its drafts.
            outputs.drafts.push(Raster::create(place, width, rows)?);
        }

        Ok(outputs)
    }

    /// Adds one sweep's minutes to a row.
    pub fn add(&mut self, y: u64, light: &Light) -> io::Result<()> {
        let minutes = [&light.before, &light.after, &light.lost];
        self.drafts.iter_mut().zip(minutes).try_for_each(|(draft, minutes)| draft.add(y, minutes))
    }

    pub fn sync(&self) -> io::Result<()> {
        self.drafts.iter().try_for_each(Raster::sync)
    }

    /// Puts the drafts, which have to be synced, in place of the last results, and lets the next run begin.
    pub fn publish(self) -> io::Result<()> {
        // All the old rasters go first, so that a kill can't leave some from each run.
        self.results.iter().try_for_each(remove)?;
        let mut moves = self.draft_places.iter().zip(&self.results);
        moves.try_for_each(|(draft, result)| fs::rename(draft, result).map_err(|error| result.named(error)))
    }
}

impl Drop for Outputs {
    /// Clears up after a run that failed. That run has an error to report already.
    fn drop(&mut self) {
        for place in &self.draft_places {
            let _ = remove(place);
        }
    }
}

/// Removes a file, if it's there.
fn remove(place: &Place) -> io::Result<()> {
    match fs::remove_file(place) {
        Err(error) if error.kind() != ErrorKind::NotFound => Err(place.named(error)),
        _ => Ok(()),
    }
}

/// Locks the folder itself, since anyone may delete a lock file, and then the lock file, since a folder's lock
/// doesn't reach other machines. The job never removes that file, or a run that's waiting for it would lock
/// one that no other can see.
fn lock(folder: &Folder) -> io::Result<[File; 2]> {
    let lock = |name, options: &OpenOptions| {
        let place = folder.place(name);
        options.open(&place).and_then(|file| file.lock().map(|()| file)).map_err(|error| place.named(error))
    };

    Ok([
        lock(".", File::options().read(true))?,
        lock("shadow_job.lock", File::options().append(true).create(true))?,
    ])
}
