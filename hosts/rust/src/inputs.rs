//! The map that a run reads. It's too large to copy, so the run reads it from the files that it opened, and
//! fails if one of them is written to. Otherwise its figures could be of a map that never existed.
//!
//! There are two signs of a write. A file's *stamp* is its size and modification time, which are quick to
//! check. Not every write changes those, so each pass over a file also has to find the checksum that it had at
//! the start.
use crate::folder::{Folder, Place};
use crate::raster::{decode, Raster};
use crate::Result;
use std::hash::{DefaultHasher, Hash, Hasher};
use std::io::{self, ErrorKind};
use std::time::SystemTime;
use stet_shadows::Row;

pub struct Inputs {
    /// The existing and proposed heights, the proposals and the parks.
    layers: [Input; 4],
    pub rows: u64,
}

impl Inputs {
    /// Opens the four files and reads them through, which fixes the map that every later pass has to find.
    pub fn open(folder: &Folder, width: u32) -> io::Result<Inputs> {
        let open = |name| Source::open(folder.place(name), width);
        let sources =
            [open("existing.i32")?, open("proposed.i32")?, open("proposals.u32")?, open("parks.u32")?];
        let rows = sources[0].raster.rows;
        if sources.iter().any(|source| source.raster.rows != rows) {
            return Err(io::Error::other("the four rasters aren't the same size"));
        }

        let [existing, proposed, proposals, parks] = sources;
        let layers =
            [Input::new(existing)?, Input::new(proposed)?, Input::new(proposals)?, Input::new(parks)?];
        Ok(Inputs { layers, rows })
    }

    /// Reads the map in an order that has each row once, and lends each to `visit` with its number. Only the
    /// last row shows whether a file's checksum has changed, and then an error takes its place. So trust none
    /// until the end. `visit` may also work in the list that the bytes were read into, which saves a second one.
    pub fn checked_rows(
        &mut self,
        order: impl Iterator<Item = u64>,
        mut visit: impl FnMut(u64, &Row, &mut Vec<u8>) -> Result<()>,
    ) -> Result<()> {
        let [mut existing, mut proposed, mut proposals, mut parks] = self.layers.each_mut().map(Pass::new);
        let mut row = Row { existing: vec![], proposed: vec![], proposals: vec![], parks: vec![] };
        let mut bytes = Vec::new();
        for y in order {
            decode(existing.read(y, &mut bytes)?, i32::from_le_bytes, &mut row.existing);
            decode(proposed.read(y, &mut bytes)?, i32::from_le_bytes, &mut row.proposed);
            decode(proposals.read(y, &mut bytes)?, u32::from_le_bytes, &mut row.proposals);
            decode(parks.read(y, &mut bytes)?, u32::from_le_bytes, &mut row.parks);
            visit(y, &row, &mut bytes)?;
        }

        Ok(())
    }

    /// The same for just the parks, with each row's place in the order instead of its number.
    pub fn checked_parks(
        &mut self,
        order: impl Iterator<Item = u64>,
        mut visit: impl FnMut(usize, &[u32]),
    ) -> io::Result<()> {
        let [.., parks] = &mut self.layers;
        let mut pass = Pass::new(parks);
        let (mut bytes, mut ids) = (Vec::new(), Vec::new());
        for (n, y) in order.enumerate() {
            decode(pass.read(y, &mut bytes)?, u32::from_le_bytes, &mut ids);
            visit(n, &ids);
        }

        Ok(())
    }

    /// Fails if a file's size or modification time has changed.
    pub fn check_stamps(&self) -> io::Result<()> {
        self.layers.iter().try_for_each(|input| input.source.check_stamp())
    }

    /// Fails if a file's stamp or its checksum has changed. It reads the whole map.
    pub fn check_unchanged(&mut self) -> io::Result<()> {
        self.check_stamps()?;
        for input in &mut self.layers {
            let checksum = input.source.read_checksum()?;
            input.check_checksum(checksum)?;
        }

        Ok(())
    }
}

/// A file that's open, with the stamp that it had then.
struct Source {
    place: Place,
    raster: Raster,
    first_stamp: (u64, SystemTime),
}

impl Source {
    fn open(place: Place, width: u32) -> io::Result<Source> {
        let raster = Raster::open(&place, width)?;
        Ok(Source { first_stamp: raster.stamp()?, place, raster })
    }

    fn read<'b>(&mut self, y: u64, bytes: &'b mut Vec<u8>) -> io::Result<&'b [u8]> {
        match self.raster.read(y, bytes) {
            Err(error) if error.kind() == ErrorKind::UnexpectedEof => Err(self.written_to()),
            other => other.map(|()| bytes.as_slice()),
        }
    }

    /// A file's checksum is the same in whichever order its rows are read.
    fn read_checksum(&mut self) -> io::Result<u64> {
        let mut bytes = Vec::new();
        (0..self.raster.rows).try_fold(0, |so_far, y| Ok(so_far ^ checksum(y, self.read(y, &mut bytes)?)))
    }

    fn check_stamp(&self) -> io::Result<()> {
        if self.raster.stamp()? != self.first_stamp {
            return Err(self.written_to());
        }

        Ok(())
    }

    fn written_to(&self) -> io::Error {
        self.place.named(io::Error::other("was written to during the run"))
    }
}

/// A file that has been read through once, with the checksum that it had then.
struct Input {
    source: Source,
    first_checksum: u64,
}

impl Input {
    fn new(mut source: Source) -> io::Result<Input> {
        Ok(Input { first_checksum: source.read_checksum()?, source })
    }

    fn check_checksum(&self, checksum: u64) -> io::Result<()> {
        if checksum != self.first_checksum {
            return Err(self.source.written_to());
        }

        Ok(())
    }
}

/// One reading of each of a file's rows, in any order.
struct Pass<'a> {
    input: &'a mut Input,
    rows_left: u64,
    checksum: u64,
}

impl Pass<'_> {
    fn new(input: &mut Input) -> Pass<'_> {
        Pass { rows_left: input.source.raster.rows, checksum: 0, input }
    }

    /// Reads a row. If it's the last, this also checks the whole pass.
    fn read<'b>(&mut self, y: u64, bytes: &'b mut Vec<u8>) -> io::Result<&'b [u8]> {
        let bytes = self.input.source.read(y, bytes)?;
        self.checksum ^= checksum(y, bytes);
        self.rows_left -= 1;
        if self.rows_left == 0 {
            self.input.check_checksum(self.checksum)?;
        }

        Ok(bytes)
    }
}

/// The standard hash alone would add a tenth to a run's time, so the row is first stirred into four words,
/// as in xxHash.
fn checksum(y: u64, row: &[u8]) -> u64 {
    let (blocks, rest) = row.as_chunks::<32>();
    let mut words = [0_u64; 4];
    for block in blocks {
        for (word, &bytes) in words.iter_mut().zip(block.as_chunks().0) {
            let stirred = u64::from_le_bytes(bytes).wrapping_mul(0xc2b2_ae3d_27d4_eb4f);
            *word = word.wrapping_add(stirred).rotate_left(31).wrapping_mul(0x9e37_79b1_85eb_ca87);
        }
    }

    let mut hasher = DefaultHasher::new();
    (y, words, rest).hash(&mut hasher);
    hasher.finish()
}

#[cfg(test)]
mod tests {
    use super::*;
    use std::collections::BTreeSet;

    #[test]
    fn a_checksum_changes_with_the_rows_number_and_with_any_one_or_two_bits() {
        // The row has three blocks, and a cell left over.
        let mut seen = BTreeSet::from([checksum(0, &[0; 100]), checksum(1, &[0; 100])]);
        for (a, b) in (0..800).flat_map(|a| (0..=a).map(move |b| (a, b))) {
            let mut row = [0; 100];
            [a, b].iter().for_each(|bit| row[bit / 8] |= 1 << (bit % 8));
            assert!(seen.insert(checksum(0, &row)), "bits {a} and {b}");
        }
    }
}
