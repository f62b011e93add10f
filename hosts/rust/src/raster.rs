//! A file of little-endian 32-bit numbers, read or written a row at a time.
use crate::folder::Place;
use std::fs::{File, OpenOptions};
use std::io::{self, Read, Seek, SeekFrom, Write};
use std::time::SystemTime;

pub struct Raster {
    file: File,
    row_bytes: u64,
    pub rows: u64,
}

impl Raster {
    pub fn open(place: &Place, width: u32) -> io::Result<Raster> {
        let file = File::open(place).map_err(|error| place.named(error))?;
        let (size, row_bytes) = (file.metadata()?.len(), 4 * u64::from(width));
        if size == 0 || size % row_bytes != 0 {
            return Err(place.named(io::Error::other(format!("doesn't hold whole rows of {width} cells"))));
        }

        Ok(Raster { file, row_bytes, rows: size / row_bytes })
    }

    /// Makes a raster of zeros. It fails rather than overwrite a file.
    pub fn create(place: &Place, width: u32, rows: u64) -> io::Result<Raster> {
        let file = OpenOptions::new().read(true).write(true).create_new(true).open(place);
        let (file, row_bytes) = (file.map_err(|error| place.named(error))?, 4 * u64::from(width));
        file.set_len(rows * row_bytes)?;
        Ok(Raster { file, row_bytes, rows })
    }

    /// Returns the file's size, and when it was last written to.
    pub fn stamp(&self) -> io::Result<(u64, SystemTime)> {
        let metadata = self.file.metadata()?;
        Ok((metadata.len(), metadata.modified()?))
    }

    pub fn read(&mut self, y: u64) -> io::Result<Vec<u8>> {
        let mut bytes = vec![0; self.row_bytes as usize];
        self.file.seek(SeekFrom::Start(y * self.row_bytes))?;
        self.file.read_exact(&mut bytes)?;
        Ok(bytes)
    }

    /// Adds an amount to each cell of a row.
    pub fn add(&mut self, y: u64, amounts: &[u32]) -> io::Result<()> {
        let cells = cells(&self.read(y)?, u32::from_le_bytes);
        let sums: Vec<_> =
            cells.iter().zip(amounts).map(|(cell, more)| (cell + more).to_le_bytes()).collect();
        self.file.seek(SeekFrom::Start(y * self.row_bytes))?;
        self.file.write_all(sums.as_flattened())
    }

    /// Waits until it's on the disk, which may only now turn out to be full.
    pub fn sync(&self) -> io::Result<()> {
        self.file.sync_all()
    }
}

pub fn cells<T>(row: &[u8], decode: impl Fn([u8; 4]) -> T) -> Vec<T> {
    row.chunks_exact(4).map(|cell| decode([cell[0], cell[1], cell[2], cell[3]])).collect()
}
