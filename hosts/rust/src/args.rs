//! What the job is asked to do.
use crate::Result;
use std::ffi::{OsStr, OsString};
use std::{fmt::Display, ops::RangeInclusive, path::PathBuf, str::FromStr};

pub struct Args {
    pub folder: PathBuf,
    pub width: u32,
    pub cell_mm: u32,
    pub latitude: f64,
    pub day: u32,
    pub has_effects: bool,
}

impl Args {
    pub fn parse(args: &[OsString]) -> Result<Args> {
        let (args, has_effects) = match args.split_last() {
            Some((last, others)) if last == "--effects" => (others, true),
            _ => (args, false),
        };

        let [folder, width, cell_mm, latitude, day] = args else {
            return Err("usage: shadow_job FOLDER WIDTH CELL_MM LATITUDE DAY_OF_YEAR [--effects]".into());
        };

        Ok(Args {
            folder: folder.into(),
            width: number("WIDTH", width, 1..=u32::MAX)?,
            cell_mm: number("CELL_MM", cell_mm, 1..=1_000_000)?,
            latitude: number("LATITUDE", latitude, -90.0..=90.0)?,
            day: number("DAY_OF_YEAR", day, 1..=366)?,
            has_effects,
        })
    }
}

fn number<T: FromStr + PartialOrd + Display>(
    name: &str,
    text: &OsStr,
    range: RangeInclusive<T>,
) -> Result<T> {
    let value = text.to_str().and_then(|text| text.parse().ok()).filter(|value| range.contains(value));
    value.ok_or_else(|| format!("{name} has to be from {} to {}", range.start(), range.end()).into())
}
