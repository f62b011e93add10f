//! Runs in the same folder take turns, or they'd add to each other's cells.
use crate::folder::Folder;
use std::fs::{File, OpenOptions};
use std::io;

/// The folder is this run's until this is dropped.
pub struct Turn {
    _locks: [File; 2],
}

impl Turn {
    /// Locks the folder itself, since anyone may delete a lock file, and then the lock file, since a folder's
    /// lock doesn't reach other machines. The job never removes that file, or a run that's waiting for it would
    /// lock one that no other can see.
    pub fn wait_for(folder: &Folder) -> io::Result<Turn> {
        let on_folder = lock(folder, ".", File::options().read(true))?;
        let on_file = lock(folder, "shadow_job.lock", File::options().append(true).create(true))?;
        Ok(Turn { _locks: [on_folder, on_file] })
    }
}

fn lock(folder: &Folder, name: &str, options: &OpenOptions) -> io::Result<File> {
    let place = folder.place(name);
    options.open(&place).and_then(|file| file.lock().map(|()| file)).map_err(|error| place.named(error))
}
