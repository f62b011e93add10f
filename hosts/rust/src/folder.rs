//! The folder that a run works in. Its path may come to mean another, if a link is repointed or folders are
//! renamed. So the path is followed just once, to make it the working directory, and then only shown in errors.
use std::path::{Path, PathBuf};
use std::{env, fs, io};

pub struct Folder {
    shown: PathBuf,
}

impl Folder {
    pub fn enter(path: &Path) -> io::Result<Folder> {
        // With the dot, an empty path means the working directory.
        env::set_current_dir(path.join(".")).map_err(|error| named(path, error))?;
        Ok(Folder { shown: path.into() })
    }

    pub fn place(&self, name: &str) -> Place {
        Place { name: name.into(), shown: self.shown.join(name) }
    }
}

/// Where a file is or will be in the run's folder, wherever that has moved.
pub struct Place {
    name: PathBuf,
    shown: PathBuf,
}

impl Place {
    pub fn named(&self, error: io::Error) -> io::Error {
        named(&self.shown, error)
    }

    /// Removes the file, if it's there.
    pub fn remove(&self) -> io::Result<()> {
        match fs::remove_file(self) {
            Err(error) if error.kind() != io::ErrorKind::NotFound => Err(self.named(error)),
            _ => Ok(()),
        }
    }

    /// Returns the path that leads here now, for a user who has to find the file.
    pub fn now(&self) -> PathBuf {
        env::current_dir().map_or_else(|_| self.shown.clone(), |folder| folder.join(&self.name))
    }
}

impl AsRef<Path> for Place {
    fn as_ref(&self) -> &Path {
        &self.name
    }
}

fn named(path: &Path, error: io::Error) -> io::Error {
    io::Error::new(error.kind(), format!("{}: {error}", path.display()))
}
