//! Replaces the last results, so that no failure or kill loses them or leaves some from each run. A run may only
//! call these during its turn.
use crate::folder::{Folder, Place};
use std::fs;
use std::io::{self, ErrorKind};

pub const NAMES: [&str; 3] = ["before.u32", "after.u32", "lost.u32"];

/// Sets the old rasters aside, where they stay until `remove_old_sets`, and moves the drafts into their places.
/// If that fails, the old ones are put back, or the error says where they are.
pub fn replace(folder: &Folder, drafts: [Place; 3]) -> io::Result<()> {
    let mut progress = Progress::default();
    progress.replace(folder, drafts).map_err(|error| progress.undo(error))
}

/// Until all three rasters are in place, one that was set aside may be the only copy of the last results, so
/// this then does nothing. One that can't be removed does no harm, and the next run tries again.
pub fn remove_old_sets(folder: &Folder) {
    if NAMES.iter().all(|name| holds_raster(&folder.place(name))) {
        for set in (1..first_unused_set(folder)).rev() {
            for name in NAMES {
                let _ = old_place(folder, name, set).remove();
            }
        }
    }
}

/// How far a run has got in replacing the last results.
#[derive(Default)]
struct Progress {
    /// Each old raster's own place, and the one that it was moved to.
    set_aside: Vec<(Place, Place)>,
    /// The places that hold this run's rasters.
    replaced: Vec<Place>,
}

impl Progress {
    fn replace(&mut self, folder: &Folder, drafts: [Place; 3]) -> io::Result<()> {
        // All the old rasters go first, so that a kill can't leave some from each run.
        let set = first_unused_set(folder);
        for name in NAMES {
            let (result, aside) = (folder.place(name), old_place(folder, name, set));
            if fs::symlink_metadata(&result).is_ok_and(|found| found.is_dir()) {
                return Err(result.named(ErrorKind::IsADirectory.into()));
            }

            match fs::rename(&result, &aside) {
                Ok(()) => self.set_aside.push((result, aside)),
                Err(error) if error.kind() == ErrorKind::NotFound => {}
                Err(error) => return Err(result.named(error)),
            }
        }

        for (name, draft) in NAMES.into_iter().zip(drafts) {
            let result = folder.place(name);
            fs::rename(draft, &result).map_err(|error| result.named(error))?;
            self.replaced.push(result);
        }

        Ok(())
    }

    /// Puts the last results back, and adds a line to the error for each raster that's left out of place.
    fn undo(mut self, error: io::Error) -> io::Error {
        // All the new rasters go first, so that there are never some from each run.
        self.replaced.retain(|result| result.remove().is_err());
        if self.replaced.is_empty() {
            self.set_aside.retain(|(result, aside)| fs::rename(aside, result).is_err());
        }

        let mut text = error.to_string();
        for (_, aside) in &self.set_aside {
            text += &format!(
                "\none of the last results couldn't be put back, and is now {}",
                aside.now().display()
            );
        }

        for result in &self.replaced {
            text += &format!("\n{} is this run's, and couldn't be removed", result.now().display());
        }

        io::Error::new(error.kind(), text)
    }
}

/// Old rasters are set aside in numbered sets, so that none overwrites one that an earlier run left.
fn old_place(folder: &Folder, name: &str, set: u32) -> Place {
    folder.place(&format!("{name}.old{set}.partial"))
}

fn first_unused_set(folder: &Folder) -> u32 {
    let mut set = 1;
    while NAMES.iter().any(|name| holds_raster(&old_place(folder, name, set))) {
        set += 1;
    }

    set
}

/// A link counts, since it's replaced as a file would be.
fn holds_raster(place: &Place) -> bool {
    fs::symlink_metadata(place).is_ok_and(|found| !found.is_dir())
}
