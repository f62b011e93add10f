//! Runs the built job on small maps.
use std::path::{Path, PathBuf};
use std::{fs, process::Command};

const SIDE: usize = 41;

/// Writes a flat, square map. `cell` gives each cell's proposed height, proposal and park.
fn flat_map(name: &str, side: usize, cell: impl Fn(usize, usize) -> [u32; 3]) -> PathBuf {
    let folder = PathBuf::from(env!("CARGO_TARGET_TMPDIR")).join(name);
    fs::create_dir_all(&folder).unwrap();
    fs::write(folder.join("existing.i32"), vec![0; 4 * side * side]).unwrap();
    for (layer, name) in ["proposed.i32", "proposals.u32", "parks.u32"].iter().enumerate() {
        let bytes = (0..side * side).flat_map(|i| cell(i % side, i / side)[layer].to_le_bytes());
        fs::write(folder.join(name), bytes.collect::<Vec<_>>()).unwrap();
    }

    folder
}

/// A flat map of 1 m cells, with a 10 m tower proposed in its middle, between park 1 to the north and
/// park 2 to the south.
fn tower_map(name: &str) -> PathBuf {
    flat_map(name, SIDE, |x, y| {
        let tower = u32::from((19..22).contains(&x) && (19..22).contains(&y));
        [10_000 * tower, 7 * tower, u32::from(y < 19) + 2 * u32::from(y > 21)]
    })
}

fn run(folder: &Path, args: &str) -> Result<String, String> {
    let output =
        Command::new(env!("CARGO_BIN_EXE_shadow_job")).arg(folder).args(args.split(' ')).output().unwrap();
    let text = |bytes| String::from_utf8(bytes).unwrap();
    if output.status.success() {
        Ok(text(output.stdout))
    } else {
        Err(text(output.stderr))
    }
}

fn cells(folder: &Path, name: &str) -> Vec<u32> {
    let bytes = fs::read(folder.join(name)).unwrap();
    bytes.chunks(4).map(|cell| u32::from_le_bytes(cell.try_into().unwrap())).collect()
}

/// Runs the job, checks its CSV against its rasters, and returns the losses of the two parks.
fn losses(name: &str, latitude_and_day: &str, daylight: u32) -> (u32, u32) {
    let folder = tower_map(name);
    let csv = run(&folder, &format!("41 1000 {latitude_and_day}")).unwrap();
    assert!(cells(&folder, "before.u32").iter().all(|&minutes| minutes == daylight));

    let lost = cells(&folder, "lost.u32");
    let after: Vec<_> = lost.iter().map(|lost| daylight - lost).collect();
    assert_eq!(cells(&folder, "after.u32"), after);

    let (north, south): (u32, u32) = (lost[..19 * SIDE].iter().sum(), lost[22 * SIDE..].iter().sum());
    let line = |park, lost| {
        let shares = if lost > 0 { format!("7={lost}") } else { String::new() };
        format!("{park},779,0,{},{},{lost},0,{shares}", 779 * daylight, 779 * daylight - lost)
    };

    assert_eq!(csv.lines().skip(1).collect::<Vec<_>>(), [line(1, north), line(2, south)]);
    (north, south)
}

#[test]
fn winter_shadows_fall_toward_the_pole() {
    assert!(matches!(losses("london_winter", "51.5 355", 450), (1.., 0)));
    assert!(matches!(losses("falklands_winter", "-51.5 172", 450), (0, 1..)));
}

#[test]
fn summer_shadows_fall_on_both_sides() {
    assert!(matches!(losses("london_summer", "51.5 172", 990), (1.., 1..)));
}

#[test]
fn a_polar_night_has_nothing_to_lose() {
    assert_eq!(losses("polar_night", "85 355", 0), (0, 0));
}

#[test]
fn an_equinox_shadow_at_45_degrees_reaches_as_far_north_as_the_tower_is_high() {
    let folder = tower_map("equinox");
    run(&folder, "41 950 45 81").unwrap();
    let lost = cells(&folder, "lost.u32");
    let rows_north = (0..19).filter(|y| lost[y * SIDE + 20] > 0).count();
    assert_eq!(rows_north, 10); // 10 m is 10.5 cells.
}

#[test]
fn a_tower_that_covers_a_park_takes_all_its_sunlight() {
    let is_park = |x, y| (20..80).contains(&x) && (20..80).contains(&y);
    let folder = flat_map("built_over", 100, |x, y| if is_park(x, y) { [60_000, 7, 1] } else { [0; 3] });

    // Day 172 takes both sweeps.
    for (day, daylight, line) in [
        (80, 720, "1,3600,3600,2592000,0,2592000,0,7=2592000"),
        (172, 990, "1,3600,3600,3564000,0,3564000,0,7=3564000"),
    ] {
        let csv = run(&folder, &format!("100 1000 51.5 {day}")).unwrap();
        assert_eq!(csv.lines().skip(1).collect::<Vec<_>>(), [line]);

        let rasters = ["before.u32", "after.u32", "lost.u32"].map(|name| cells(&folder, name));
        for cell in (0..100 * 100).filter(|cell| is_park(cell % 100, cell / 100)) {
            assert_eq!(rasters.each_ref().map(|raster| raster[cell]), [daylight, 0, daylight]);
        }
    }
}

#[test]
fn bad_input_is_explained() {
    let folder = tower_map("bad_input");
    assert_eq!(run(&folder, "41 1000 NaN 1").unwrap_err(), "LATITUDE has to be from -90 to 90\n");
    assert!(run(&folder, "40 1000 0 1").unwrap_err().ends_with("doesn't hold whole rows of 40 cells\n"));

    fs::write(folder.join("proposals.u32"), vec![0; 4 * SIDE * SIDE]).unwrap();
    assert_eq!(
        run(&folder, "41 1000 0 1").unwrap_err(),
        "row 21: column 19 changes height, but has no proposal\n"
    );

    fs::write(folder.join("parks.u32"), vec![0; 4 * SIDE]).unwrap();
    assert_eq!(run(&folder, "41 1000 0 1").unwrap_err(), "the four rasters aren't the same size\n");
}
