//! What the tests of the built job share.
#![allow(dead_code)] // Each file of tests uses only some of it.
pub mod job;
pub mod maps;
pub mod stepped;

use std::collections::BTreeMap;
use std::path::{Path, PathBuf};
use std::{ffi::OsStr, fs, process::Command};

pub const INPUTS: [&str; 4] = ["existing.i32", "proposed.i32", "proposals.u32", "parks.u32"];
pub const OUTPUTS: [&str; 3] = ["before.u32", "after.u32", "lost.u32"];

/// The bytes of each file in a folder, by its name.
pub type Files = BTreeMap<String, Vec<u8>>;

pub fn files(folder: &Path) -> Files {
    let paths = fs::read_dir(folder).unwrap().map(|entry| entry.unwrap().path());
    let name = |path: &Path| path.file_name().unwrap().to_str().unwrap().to_owned();
    paths.filter(|path| path.is_file()).map(|path| (name(&path), fs::read(path).unwrap())).collect()
}

/// The same for just the job's three rasters, or those of them that are there.
pub fn rasters(folder: &Path) -> Files {
    let read = |name: &str| Some((name.to_owned(), fs::read(folder.join(name)).ok()?));
    OUTPUTS.into_iter().filter_map(read).collect()
}

/// Whether each raster among these files is that of `whole`. Some may be missing.
pub fn rasters_are_from(files: &Files, whole: &Files) -> bool {
    OUTPUTS.iter().all(|&name| !files.contains_key(name) || files.get(name) == whole.get(name))
}

/// Decodes an input or an output. Heights are signed, and no test's other numbers need the top bit.
pub fn read_cells(folder: &Path, name: &str) -> Vec<i32> {
    let bytes = fs::read(folder.join(name)).unwrap();
    bytes.chunks(4).map(|cell| i32::from_le_bytes(cell.try_into().unwrap())).collect()
}

pub fn write_cells(folder: &Path, name: &str, cells: &[i32]) {
    let bytes: Vec<_> = cells.iter().flat_map(|cell| cell.to_le_bytes()).collect();
    fs::write(folder.join(name), bytes).unwrap();
}

/// Makes a folder that holds just these files, in place of any that's there.
pub fn folder_of(name: impl AsRef<Path>, files: &Files) -> PathBuf {
    let folder = Path::new(env!("CARGO_TARGET_TMPDIR")).join(name);
    if folder.exists() {
        fs::remove_dir_all(&folder).unwrap();
    }

    fs::create_dir_all(&folder).unwrap();
    files.iter().for_each(|(name, bytes)| fs::write(folder.join(name), bytes).unwrap());
    folder
}

/// Runs a program in examples/, which has to succeed, and returns what it prints.
pub fn run_example(name: &str, args: &[&OsStr]) -> String {
    let mut cargo = Command::new(env!("CARGO"));
    cargo.args(["run", "--offline", "--quiet", "--release", "--example", name, "--"]).args(args);
    let output = cargo.output().unwrap();
    assert!(output.status.success(), "{}", String::from_utf8_lossy(&output.stderr));
    String::from_utf8(output.stdout).unwrap()
}
