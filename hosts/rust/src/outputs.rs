//! The rasters that a run writes. They're drafts until the run is complete, so that no part of one is taken
//! for a result. Runs in the same folder take turns, or they'd add to each other's cells.
use crate::folder::{Folder, Place};
use crate::raster::Raster;
use std::fs::{self, File, OpenOptions};
use std::io::{self, ErrorKind};
use stet_shadows::Light;

const NAMES: [&str; 3] = ["before.u32", "after.u32", "lost.u32"];

pub struct Outputs<'a> {
    folder: &'a Folder,
    drafts: Vec<Raster>,
    /// The folder is this run's until these are closed.
    _locks: [File; 2],
}

/// How far a run has got in replacing the last results.
#[derive(Default)]
struct Progress {
    /// Each old raster's own place, and the one that it was moved to.
    set_aside: Vec<(Place, Place)>,
    /// The places that hold this run's rasters.
    replaced: Vec<Place>,
}

impl<'a> Outputs<'a> {
    /// Waits for any other run in the folder, and then starts each draft at zero.
    pub fn create(folder: &'a Folder, width: u32, rows: u64) -> io::Result<Self> {
        let mut outputs = Outputs { folder, drafts: Vec::new(), _locks: lock(folder)? };
        outputs.remove_old_sets();
        for place in NAMES.map(|name| outputs.draft(name)) {
            remove(&place)?; // A run that was killed leaves its drafts.
            outputs.drafts.push(Raster::create(&place, width, rows)?);
        }

        Ok(outputs)
    }

    /// Adds one sweep's minutes to a row.
    pub fn add(&mut self, y: u64, light: &Light) -> io::Result<()> {
        let minutes = [&light.before, &light.after, &light.lost];
        self.drafts.iter_mut().zip(minutes).try_for_each(|(draft, minutes)| draft.add(y, minutes))
    }

    pub fn sync(&self) -> io::Result<()> {
        self.drafts.iter().try_for_each(Raster::sync)
    }

    /// Puts the drafts, which have to be synced, in place of the last results, and lets the next run begin.
    /// If that fails, the last results are put back, or the error says where they are.
    pub fn publish(self) -> io::Result<()> {
        let mut progress = Progress::default();
        self.replace(&mut progress).map_err(|error| progress.undo(error))
    }

    fn replace(&self, progress: &mut Progress) -> io::Result<()> {
        // All the old rasters go first, so that a kill can't leave some from each run.
        let set = self.first_unused_set();
        for name in NAMES {
            let (result, aside) = (self.folder.place(name), self.aside(name, set));
            if fs::symlink_metadata(&result).is_ok_and(|found| found.is_dir()) {
                return Err(result.named(ErrorKind::IsADirectory.into()));
            }

            match fs::rename(&result, &aside) {
                Ok(()) => progress.set_aside.push((result, aside)),
                Err(error) if error.kind() == ErrorKind::NotFound => {}
                Err(error) => return Err(result.named(error)),
            }
        }

        for name in NAMES {
            let result = self.folder.place(name);
            fs::rename(self.draft(name), &result).map_err(|error| result.named(error))?;
            progress.replaced.push(result);
        }

        Ok(())
    }

    fn draft(&self, name: &str) -> Place {
        self.folder.place(&format!("{name}.partial"))
    }

    /// Old rasters are set aside in numbered sets, so that none overwrites one that an earlier run left.
    fn aside(&self, name: &str, set: u32) -> Place {
        self.folder.place(&format!("{name}.old{set}.partial"))
    }

    fn first_unused_set(&self) -> u32 {
        let mut set = 1;
        while NAMES.iter().any(|name| holds_raster(&self.aside(name, set))) {
            set += 1;
        }

        set
    }

    /// Until all three rasters are in place, one that was set aside may be the only copy of the last results.
    /// One that can't be removed does no harm, and the next run tries again.
    fn remove_old_sets(&self) {
        if NAMES.iter().all(|name| holds_raster(&self.folder.place(name))) {
            for set in (1..self.first_unused_set()).rev() {
                for name in NAMES {
                    let _ = remove(&self.aside(name, set));
                }
            }
        }
    }
}

impl Drop for Outputs<'_> {
    /// Clears up. A run that left drafts has an error to report already.
    fn drop(&mut self) {
        self.remove_old_sets();
        for name in NAMES {
            let _ = remove(&self.draft(name));
        }
    }
}

impl Progress {
    /// Puts the last results back, and adds a line to the error for each raster that's left out of place.
    fn undo(mut self, error: io::Error) -> io::Error {
        // All the new rasters go first, so that there are never some from each run.
        self.replaced.retain(|result| remove(result).is_err());
        if self.replaced.is_empty() {
            self.set_aside.retain(|(result, aside)| fs::rename(aside, result).is_err());
        }

        let mut text = error.to_string();
        for (_, aside) in &self.set_aside {
            text += &format!(
                "\none of the last results couldn't be put back, and is now {}",
                aside.now().display()
            );
        }

        for result in &self.replaced {
            text += &format!("\n{} is this run's, and couldn't be removed", result.now().display());
        }

        io::Error::new(error.kind(), text)
    }
}

/// A link counts, since it's replaced as a file would be.
fn holds_raster(place: &Place) -> bool {
    fs::symlink_metadata(place).is_ok_and(|found| !found.is_dir())
}

/// Removes a file, if it's there.
fn remove(place: &Place) -> io::Result<()> {
    match fs::remove_file(place) {
        Err(error) if error.kind() != ErrorKind::NotFound => Err(place.named(error)),
        _ => Ok(()),
    }
}

/// Locks the folder itself, since anyone may delete a lock file, and then the lock file, since a folder's lock
/// doesn't reach other machines. The job never removes that file, or a run that's waiting for it would lock
/// one that no other can see.
fn lock(folder: &Folder) -> io::Result<[File; 2]> {
    let lock = |name, options: &OpenOptions| {
        let place = folder.place(name);
        options.open(&place).and_then(|file| file.lock().map(|()| file)).map_err(|error| place.named(error))
    };

    Ok([
        lock(".", File::options().read(true))?,
        lock("shadow_job.lock", File::options().append(true).create(true))?,
    ])
}
