//! Runs the built job on small maps.
use std::path::{Path, PathBuf};
use std::{fs, process::Command};

const SIDE: usize = 41;

/// A flat map of 1 m cells, with a 10 m tower proposed in its middle, between park 1 to the north and
/// park 2 to the south.
fn tower_map(name: &str) -> PathBuf {
    let folder = PathBuf::from(env!("CARGO_TARGET_TMPDIR")).join(name);
    fs::create_dir_all(&folder).unwrap();
    let write = |name, cell: &dyn Fn(usize, usize) -> u32| {
        let bytes: Vec<u8> = (0..SIDE * SIDE).flat_map(|i| cell(i % SIDE, i / SIDE).to_le_bytes()).collect();
        fs::write(folder.join(name), bytes).unwrap();
    };

    let is_tower = |x, y| (19..22).contains(&x) && (19..22).contains(&y);
    write("existing.i32", &|_, _| 0);
    write("proposed.i32", &|x, y| 10_000 * u32::from(is_tower(x, y)));
    write("proposals.u32", &|x, y| 7 * u32::from(is_tower(x, y)));
    write("parks.u32", &|_, y| u32::from(y < 19) + 2 * u32::from(y > 21));
    folder
}

fn run(folder: &Path, args: &str) -> Result<String, String> {
    let output =
        Command::new(env!("CARGO_BIN_EXE_shadow_job")).arg(folder).args(args.split(' ')).output().unwrap();
    let text = |bytes| String::from_utf8(bytes).unwrap();
    if output.status.success() {
        Ok(text(output.stdout))
    } else {
        Err(text(output.stderr))
    }
}

fn cells(folder: &Path, name: &str) -> Vec<u32> {
    let bytes = fs::read(folder.join(name)).unwrap();
    bytes.chunks(4).map(|cell| u32::from_le_bytes(cell.try_into().unwrap())).collect()
}

/// Runs the job, checks its CSV against its rasters, and returns the losses of the two parks.
fn losses(name: &str, latitude_and_day: &str, daylight: u32) -> (u32, u32) {
    let folder = tower_map(name);
    let csv = run(&folder, &format!("41 1000 {latitude_and_day}")).unwrap();
    assert!(cells(&folder, "before.u32").iter().all(|&minutes| minutes == daylight));

    let lost = cells(&folder, "lost.u32");
    let after: Vec<_> = lost.iter().map(|lost| daylight - lost).collect();
    assert_eq!(cells(&folder, "after.u32"), after);

    let (north, south): (u32, u32) = (lost[..19 * SIDE].iter().sum(), lost[22 * SIDE..].iter().sum());
    let line = |park, lost| {
        let shares = if lost > 0 { format!("7={lost}") } else { String::new() };
        format!("{park},779,0,{},{},{lost},0,{shares}", 779 * daylight, 779 * daylight - lost)
    };

    assert_eq!(csv.lines().skip(1).collect::<Vec<_>>(), [line(1, north), line(2, south)]);
    (north, south)
}

#[test]
fn winter_shadows_fall_toward_the_pole() {
    assert!(matches!(losses("london_winter", "51.5 355", 450), (1.., 0)));
    assert!(matches!(losses("falklands_winter", "-51.5 172", 450), (0, 1..)));
}

#[test]
fn summer_shadows_fall_on_both_sides() {
    assert!(matches!(losses("london_summer", "51.5 172", 990), (1.., 1..)));
}

#[test]
fn a_polar_night_has_nothing_to_lose() {
    assert_eq!(losses("polar_night", "85 355", 0), (0, 0));
}

#[test]
fn an_equinox_shadow_at_45_degrees_reaches_as_far_north_as_the_tower_is_high() {
    let folder = tower_map("equinox");
    run(&folder, "41 950 45 81").unwrap();
    let lost = cells(&folder, "lost.u32");
    let rows_north = (0..19).filter(|y| lost[y * SIDE + 20] > 0).count();
    assert_eq!(rows_north, 10); // 10 m is 10.5 cells.
}

#[test]
fn bad_input_is_explained() {
    let folder = tower_map("bad_input");
    assert_eq!(run(&folder, "41 1000 NaN 1").unwrap_err(), "LATITUDE has to be from -90 to 90\n");
    assert!(run(&folder, "40 1000 0 1").unwrap_err().ends_with("doesn't hold whole rows of 40 cells\n"));

    fs::write(folder.join("proposals.u32"), vec![0; 4 * SIDE * SIDE]).unwrap();
    assert_eq!(
        run(&folder, "41 1000 0 1").unwrap_err(),
        "row 21: column 19 changes height, but has no proposal\n"
    );

    fs::write(folder.join("parks.u32"), vec![0; 4 * SIDE]).unwrap();
    assert_eq!(run(&folder, "41 1000 0 1").unwrap_err(), "the four rasters aren't the same size\n");
}
