//! A file of little-endian 32-bit numbers, read or written a row at a time.
//!
//! A row goes into a list that the caller keeps for the next one. If a wide map's lists were freed after each row,
//! their memory would go back to the system, and taking it again would cost a fault for every page.
use crate::folder::Place;
use std::fs::{File, OpenOptions};
use std::io::{self, Read, Seek, SeekFrom, Write};
use std::time::SystemTime;

pub struct Raster {
    file: File,
    row_bytes: u64,
    pub rows: u64,
}

impl Raster {
    pub fn open(place: &Place, width: u32) -> io::Result<Raster> {
        let file = File::open(place).map_err(|error| place.named(error))?;
        let (size, row_bytes) = (file.metadata()?.len(), 4 * u64::from(width));
        if size == 0 || size % row_bytes != 0 {
            return Err(place.named(io::Error::other(format!("doesn't hold whole rows of {width} cells"))));
        }

        Ok(Raster { file, row_bytes, rows: size / row_bytes })
    }

    /// Makes a raster of zeros. It fails rather than overwrite a file.
    pub fn create(place: &Place, width: u32, rows: u64) -> io::Result<Raster> {
        let file = OpenOptions::new().read(true).write(true).create_new(true).open(place);
        let (file, row_bytes) = (file.map_err(|error| place.named(error))?, 4 * u64::from(width));
        file.set_len(rows * row_bytes)?;
        Ok(Raster { file, row_bytes, rows })
    }

    /// Returns the file's size, and when it was last written to.
    pub fn stamp(&self) -> io::Result<(u64, SystemTime)> {
        let metadata = self.file.metadata()?;
        Ok((metadata.len(), metadata.modified()?))
    }

    /// Reads a row in place of whatever `bytes` holds.
    pub fn read(&mut self, y: u64, bytes: &mut Vec<u8>) -> io::Result<()> {
        bytes.resize(self.row_bytes as usize, 0);
        self.file.seek(SeekFrom::Start(y * self.row_bytes))?;
        self.file.read_exact(bytes)
    }

    /// Adds an amount to each cell of a row. `bytes` is just room to work in.
    pub fn add(&mut self, y: u64, amounts: &[u32], bytes: &mut Vec<u8>) -> io::Result<()> {
        self.read(y, bytes)?;
        for (cell, more) in bytes.as_chunks_mut().0.iter_mut().zip(amounts) {
            *cell = (u32::from_le_bytes(*cell) + more).to_le_bytes();
        }

        self.file.seek(SeekFrom::Start(y * self.row_bytes))?;
        self.file.write_all(bytes)
    }

    /// Waits until it's on the disk, which may only now turn out to be full.
    pub fn sync(&self) -> io::Result<()> {
        self.file.sync_all()
    }
}

/// Decodes a row in place of whatever `cells` holds.
pub fn decode<T>(bytes: &[u8], from_bytes: impl Fn([u8; 4]) -> T, cells: &mut Vec<T>) {
    cells.clear();
    cells.extend(bytes.as_chunks().0.iter().map(|&cell| from_bytes(cell)));
}
