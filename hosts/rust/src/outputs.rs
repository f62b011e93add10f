//! The rasters that a run writes. They're drafts until the run is complete, so that no part of one is taken
//! for a result. Runs in the same folder take turns, or they'd add to each other's cells.
use crate::raster::{named, Raster};
use std::fs::{self, File, OpenOptions};
use std::io::{self, ErrorKind};
use std::path::{Path, PathBuf};
use stet_shadows::Light;

const NAMES: [&str; 3] = ["before.u32", "after.u32", "lost.u32"];

pub struct Outputs {
    paths: [PathBuf; 3],
    drafts: Vec<Raster>,
    /// The folder is this run's until the file is closed.
    _lock: File,
}

impl Outputs {
    /// Waits for any other run in the folder, and then starts each draft at zero.
    pub fn create(folder: &Path, width: u32, rows: u64) -> io::Result<Outputs> {
        let _lock = lock(&folder.join("shadow_job.lock"))?;
        let mut outputs = Outputs { paths: NAMES.map(|name| folder.join(name)), drafts: Vec::new(), _lock };
        for path in &outputs.paths {
            remove(&draft_of(path))?; // A run that was killed leaves its drafts.
            outputs.drafts.push(Raster::create(&draft_of(path), width, rows)?);
        }

        Ok(outputs)
    }

    /// Adds one sweep's minutes to a row.
    pub fn add(&mut self, y: u64, light: &Light) -> io::Result<()> {
        let minutes = [&light.before, &light.after, &light.lost];
        self.drafts.iter_mut().zip(minutes).try_for_each(|(draft, minutes)| draft.add(y, minutes))
    }

    pub fn sync(&self) -> io::Result<()> {
        self.drafts.iter().try_for_each(Raster::sync)
    }

    /// Puts the drafts, which have to be synced, in place of the last results, and lets the next run begin.
    pub fn publish(self) -> io::Result<()> {
        // All the old rasters go first, so that a kill can't leave some from each run.
        self.paths.iter().try_for_each(|path| remove(path))?;
        self.paths
            .iter()
            .try_for_each(|path| fs::rename(draft_of(path), path).map_err(|error| named(path, error)))
    }
}

impl Drop for Outputs {
    /// Clears up after a run that failed. That run has an error to report already.
    fn drop(&mut self) {
        for path in &self.paths {
            let _ = remove(&draft_of(path));
        }
    }
}

fn draft_of(path: &Path) -> PathBuf {
    path.with_extension("u32.partial")
}

/// Removes a file, if it's there.
fn remove(path: &Path) -> io::Result<()> {
    match fs::remove_file(path) {
        Err(error) if error.kind() != ErrorKind::NotFound => Err(named(path, error)),
        _ => Ok(()),
    }
}

/// The file is never removed, since a run that's waiting for it would then lock one that no other can see.
fn lock(path: &Path) -> io::Result<File> {
    let file = OpenOptions::new().append(true).create(true).open(path);
    file.and_then(|file| file.lock().map(|()| file)).map_err(|error| named(path, error))
}
