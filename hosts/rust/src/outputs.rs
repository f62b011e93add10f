//! The rasters that a run writes. Runs in the same folder take turns, or they'd add to each other's cells.
use crate::raster::{named, Raster};
use std::fs::{File, OpenOptions};
use std::{io, path::Path};
use stet_shadows::Light;

pub struct Outputs {
    before: Raster,
    after: Raster,
    lost: Raster,
    /// The folder is this run's until the file is closed.
    _lock: File,
}

impl Outputs {
    /// Waits for any other run in the folder, and then starts each raster at zero.
    pub fn create(folder: &Path, width: u32, rows: u64) -> io::Result<Outputs> {
        let _lock = lock(&folder.join("shadow_job.lock"))?;
        let create = |name| Raster::create(&folder.join(name), width, rows);
        Ok(Outputs {
            before: create("before.u32")?,
            after: create("after.u32")?,
            lost: create("lost.u32")?,
            _lock,
        })
    }

    /// Adds one sweep's minutes to a row.
    pub fn add(&mut self, y: u64, light: &Light) -> io::Result<()> {
        self.before.add(y, &light.before)?;
        self.after.add(y, &light.after)?;
        self.lost.add(y, &light.lost)
    }
}

/// The file is never removed, since a run that's waiting for it would then lock one that no other can see.
fn lock(path: &Path) -> io::Result<File> {
    let file = OpenOptions::new().append(true).create(true).open(path);
    file.and_then(|file| file.lock().map(|()| file)).map_err(|error| named(path, error))
}
