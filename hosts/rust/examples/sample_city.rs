//! Writes a made-up city of 1 m cells for the job to read: a grid of blocks, of which some are parks
//! and some have a tower proposed. The streets are measured too, as park 1.
use std::fs::{self, File};
use std::io::{BufWriter, Write};
use std::{error::Error, path::Path};

const BLOCK: u32 = 100;
const STREET: u32 = 20;
const LOT: u32 = 20;

fn scramble(a: u32, b: u32) -> u32 {
    let mixed = (a.wrapping_mul(0x9e37_79b1) ^ b).wrapping_mul(0x85eb_ca6b);
    (mixed ^ mixed >> 15).wrapping_mul(0xc2b2_ae35) >> 8
}

/// Returns a cell's existing height, proposed height, proposal and park.
fn cell(x: u32, y: u32, width: u32) -> [u32; 4] {
    let ground = 5 * x + 3 * y;
    if x % BLOCK < STREET || y % BLOCK < STREET {
        return [ground, ground, 0, 1];
    }

    let block = 2 + y / BLOCK * width.div_ceil(BLOCK) + x / BLOCK;
    let roof = ground + 6000 + scramble(x / LOT, y / LOT) % 18_000;
    let is_central = (40..80).contains(&(x % BLOCK)) && (40..80).contains(&(y % BLOCK));
    match scramble(block, 1) % 8 {
        0 | 1 => [ground, ground, 0, block],
        2 if is_central => [roof, ground + 40_000 + scramble(block, 2) % 80_000, block, 0],
        _ => [roof, roof, 0, 0],
    }
}

fn main() -> Result<(), Box<dyn Error>> {
    let args: Vec<_> = std::env::args_os().skip(1).collect();
    let [folder, width, rows] = &args[..] else { return Err("usage: sample_city FOLDER WIDTH ROWS".into()) };
    let (width, rows) = (width.to_string_lossy().parse()?, rows.to_string_lossy().parse()?);

    fs::create_dir_all(folder)?;
    for (layer, name) in ["existing.i32", "proposed.i32", "proposals.u32", "parks.u32"].iter().enumerate() {
        let mut file = BufWriter::new(File::create(Path::new(folder).join(name))?);
        for y in 0..rows {
            for x in 0..width {
                file.write_all(&cell(x, y, width)[layer].to_le_bytes())?;
            }
        }

        file.flush()?;
    }

    Ok(())
}
