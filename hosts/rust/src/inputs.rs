//! The map that a run reads. It's too large to copy, so the run reads it from the files that it opened, and
//! fails if one of them is written to. Otherwise its figures could be of a map that never existed.
use crate::folder::{Folder, Place};
use crate::raster::{cells, Raster};
use std::hash::{DefaultHasher, Hash, Hasher};
use std::io::{self, ErrorKind};
use std::time::SystemTime;
use stet_shadows::Row;

pub struct Inputs {
    /// The existing and proposed heights, the proposals and the parks.
    layers: [Input; 4],
    pub rows: u64,
}

impl Inputs {
    pub fn open(folder: &Folder, width: u32) -> io::Result<Inputs> {
        let open = |name| Input::open(folder.place(name), width);
        let layers =
            [open("existing.i32")?, open("proposed.i32")?, open("proposals.u32")?, open("parks.u32")?];
        let rows = layers[0].raster.rows;
        if layers.iter().any(|input| input.raster.rows != rows) {
            return Err(io::Error::other("the four rasters aren't the same size"));
        }

        // This first pass fixes the map that every later one has to find.
        let mut inputs = Inputs { layers, rows };
        inputs.check_cells()?;
        Ok(inputs)
    }

    /// Reads a row of the map. A pass has to read each row once, in any order.
    pub fn row(&mut self, y: u64) -> io::Result<Row> {
        let [existing, proposed, proposals, parks] = &mut self.layers;
        Ok(Row {
            existing: cells(&existing.read(y)?, i32::from_le_bytes),
            proposed: cells(&proposed.read(y)?, i32::from_le_bytes),
            proposals: cells(&proposals.read(y)?, u32::from_le_bytes),
            parks: cells(&parks.read(y)?, u32::from_le_bytes),
        })
    }

    /// The same, for a pass over just the parks.
    pub fn parks(&mut self, y: u64) -> io::Result<Vec<u32>> {
        let [.., parks] = &mut self.layers;
        Ok(cells(&parks.read(y)?, u32::from_le_bytes))
    }

    /// Fails if any file has been written to, by every sign that there is. It reads the whole map.
    pub fn check_unchanged(&mut self) -> io::Result<()> {
        self.check_times()?;
        self.check_cells()
    }

    /// Fails if a file's size or time shows that it has been written to.
    pub fn check_times(&self) -> io::Result<()> {
        for input in &self.layers {
            if input.raster.stamp()? != input.first_stamp {
                return Err(input.written_to());
            }
        }

        Ok(())
    }

    /// Makes a whole pass over each file, in place of any that's unfinished.
    fn check_cells(&mut self) -> io::Result<()> {
        for input in &mut self.layers {
            input.pass = Pass::default();
            (0..self.rows).try_for_each(|y| input.read(y).map(drop))?;
        }

        Ok(())
    }
}

/// Not every write changes a file's time, so each pass also has to have the first one's checksum.
struct Input {
    place: Place,
    raster: Raster,
    first_stamp: (u64, SystemTime),
    first_checksum: Option<u64>,
    pass: Pass,
}

#[derive(Default)]
struct Pass {
    rows: u64,
    checksum: u64,
}

impl Input {
    fn open(place: Place, width: u32) -> io::Result<Input> {
        let raster = Raster::open(&place, width)?;
        Ok(Input { first_stamp: raster.stamp()?, first_checksum: None, pass: Pass::default(), place, raster })
    }

    fn read(&mut self, y: u64) -> io::Result<Vec<u8>> {
        let bytes = match self.raster.read(y) {
            Err(error) if error.kind() == ErrorKind::UnexpectedEof => return Err(self.written_to()),
            other => other?,
        };

        self.pass.checksum ^= checksum(y, &bytes);
        self.pass.rows += 1;
        if self.pass.rows == self.raster.rows {
            let Pass { checksum, .. } = std::mem::take(&mut self.pass);
            if checksum != *self.first_checksum.get_or_insert(checksum) {
                return Err(self.written_to());
            }
        }

        Ok(bytes)
    }

    fn written_to(&self) -> io::Error {
        self.place.named(io::Error::other("was written to during the run"))
    }
}

/// The standard hash alone would add a tenth to a run's time, so the row is first stirred into four words,
/// as in xxHash.
fn checksum(y: u64, row: &[u8]) -> u64 {
    let (blocks, rest) = row.as_chunks::<32>();
    let mut words = [0_u64; 4];
    for block in blocks {
        for (word, &bytes) in words.iter_mut().zip(block.as_chunks().0) {
            let stirred = u64::from_le_bytes(bytes).wrapping_mul(0xc2b2_ae3d_27d4_eb4f);
            *word = word.wrapping_add(stirred).rotate_left(31).wrapping_mul(0x9e37_79b1_85eb_ca87);
        }
    }

    let mut hasher = DefaultHasher::new();
    (y, words, rest).hash(&mut hasher);
    hasher.finish()
}

#[cfg(test)]
mod tests {
    use super::*;
    use std::collections::BTreeSet;

    #[test]
    fn a_checksum_changes_with_the_rows_number_and_with_any_one_or_two_bits() {
        // The row has three blocks, and a cell left over.
        let mut seen = BTreeSet::from([checksum(0, &[0; 100]), checksum(1, &[0; 100])]);
        for (a, b) in (0..800).flat_map(|a| (0..=a).map(move |b| (a, b))) {
            let mut row = [0; 100];
            [a, b].iter().for_each(|bit| row[bit / 8] |= 1 << (bit % 8));
            assert!(seen.insert(checksum(0, &row)), "bits {a} and {b}");
        }
    }
}
