//! Checks what runs of the built job leave in their folder.
use std::path::{Path, PathBuf};
use std::process::{Child, Command, Stdio};
use std::{fs, thread, time::Instant};

const WIDTH: usize = 500;
const ROWS: usize = 400;
const OUTPUTS: [&str; 3] = ["before.u32", "after.u32", "lost.u32"];

/// In London, midsummer takes two sweeps and midwinter one.
const SUMMER: u32 = 172;
const WINTER: u32 = 355;

/// What a run prints, and the bytes of each of its rasters.
struct Study {
    csv: Vec<u8>,
    rasters: [Option<Vec<u8>>; 3],
}

/// Makes a new folder with a park full of proposed towers. It's large enough for a run to take a while.
fn map(name: &str) -> PathBuf {
    let folder = PathBuf::from(env!("CARGO_TARGET_TMPDIR")).join(name);
    if folder.exists() {
        fs::remove_dir_all(&folder).unwrap();
    }

    fs::create_dir_all(&folder).unwrap();
    let layers =
        [("existing.i32", 0, 0), ("proposed.i32", 9000, 0), ("proposals.u32", 7, 0), ("parks.u32", 0, 1)];
    for (name, tower, lawn) in layers {
        let cells = (0..WIDTH * ROWS).map(|cell| if cell % 97 == 0 { tower } else { lawn });
        fs::write(folder.join(name), cells.flat_map(u32::to_le_bytes).collect::<Vec<_>>()).unwrap();
    }

    folder
}

fn start(folder: &Path, day: u32) -> Child {
    let mut job = Command::new(env!("CARGO_BIN_EXE_shadow_job"));
    job.arg(folder).args([&WIDTH.to_string(), "1000", "51.5", &day.to_string()]);
    job.stdout(Stdio::piped()).stderr(Stdio::piped()).spawn().unwrap()
}

/// Waits for a run that has to succeed, and returns its CSV.
fn finish(job: Child) -> Vec<u8> {
    let output = job.wait_with_output().unwrap();
    assert!(output.status.success(), "{}", String::from_utf8_lossy(&output.stderr));
    output.stdout
}

fn rasters(folder: &Path) -> [Option<Vec<u8>>; 3] {
    OUTPUTS.map(|name| fs::read(folder.join(name)).ok())
}

/// Runs the job by itself.
fn study(folder: &Path, day: u32) -> Study {
    let study = Study { csv: finish(start(folder, day)), rasters: rasters(folder) };
    assert!(study.rasters.iter().all(Option::is_some));
    study
}

#[test]
fn two_days_that_are_run_at_once_arent_added_together() {
    let folder = map("two_at_once");
    let (summer, winter) = (study(&folder, SUMMER), study(&folder, WINTER));

    let jobs = [start(&folder, SUMMER), start(&folder, WINTER)];
    assert_eq!(jobs.map(finish), [summer.csv, winter.csv]);
    assert!([summer.rasters, winter.rasters].contains(&rasters(&folder)), "the rasters are neither day's");
}

#[test]
fn however_runs_overlap_each_prints_its_own_figures_and_the_rasters_are_one_runs() {
    let (folder, days) = (map("overlaps"), [SUMMER, WINTER, 80]);
    let clock = Instant::now();
    let alone = days.map(|day| study(&folder, day));
    let one_run = clock.elapsed() / 3;

    // Every list of three days, with repeats. The runs start from none to four fifths of a run apart.
    for case in 0..27 {
        let (picks, gap) = ([case % 3, case / 3 % 3, case / 9], one_run * (case % 5) as u32 / 5);
        let jobs = picks.map(|pick| {
            thread::sleep(gap);
            start(&folder, days[pick])
        });

        assert_eq!(jobs.map(finish), picks.map(|pick| alone[pick].csv.clone()));
        let left = rasters(&folder);
        assert!(picks.iter().any(|&pick| alone[pick].rasters == left), "case {case} left no run's rasters");
    }
}

/// Changes one cell of an input.
fn set_cell(folder: &Path, name: &str, cell: usize, value: i32) {
    let mut bytes = fs::read(folder.join(name)).unwrap();
    bytes[4 * cell..][..4].copy_from_slice(&value.to_le_bytes());
    fs::write(folder.join(name), bytes).unwrap();
}

#[test]
fn a_refused_map_leaves_the_last_results() {
    let folder = map("refused");
    let earlier = study(&folder, SUMMER);

    set_cell(&folder, "proposed.i32", WIDTH * ROWS / 2, 5000);
    let output = start(&folder, SUMMER).wait_with_output().unwrap();
    assert_eq!(output.stderr, b"row 200: column 0 changes height, but has no proposal\n");
    assert!(rasters(&folder) == earlier.rasters, "the last results are gone");
}
