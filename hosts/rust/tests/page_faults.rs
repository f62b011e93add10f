//! Counts the job's page faults. Memory that it gives back to the system after one row and takes again for the
//! next costs time, but too little to tell from the noise of a single run. The count of faults hardly varies.
mod common;

use common::job::{self, in_london};
use common::maps::{map, sample_city};
use std::ffi::{c_int, c_ulong};
use std::io::{Read, Write};
use std::process::{Command, Stdio};
use std::{fs, path::Path};

/// Whether glibc gives a freed list back to the system depends on what lies beside it, which even the folder's
/// name can change. With these settings it always does, so a run has a fault for each page of each list it makes.
const KEEP_NOTHING: &str = "glibc.malloc.mmap_threshold=4096:glibc.malloc.top_pad=0";

/// Linux now and then gives a run a huge page, which hides hundreds of faults. This stops that for every run that
/// begins afterward.
fn turn_off_huge_pages() {
    const PR_SET_THP_DISABLE: c_int = 41;
    extern "C" {
        fn prctl(option: c_int, ...) -> c_int;
    }

    let (on, unused): (c_ulong, c_ulong) = (1, 0);
    // SAFETY: This option only takes numbers, and touches no memory.
    assert_eq!(unsafe { prctl(PR_SET_THP_DISABLE, on, unused, unused, unused) }, 0);
}

/// Runs the job, which has to succeed, and returns its CSV and its count of minor page faults.
fn run_counted(folder: &Path, args: &str, malloc_settings: &str) -> (String, usize) {
    turn_off_huge_pages();

    // With several threads, the count would depend on the machine, and on which thread takes which sun.
    let settings = [("STET_CORES", "1"), ("GLIBC_TUNABLES", malloc_settings)];
    let mut run = job::command(folder, args).env_clear().envs(settings).spawn().unwrap();
    let mut csv = String::new();
    run.stdout.take().unwrap().read_to_string(&mut csv).unwrap();

    // The run has ended, but Linux keeps its counts until it's waited for.
    let stat = fs::read_to_string(format!("/proc/{}/stat", run.id())).unwrap();
    job::finish(run).unwrap();
    (csv, stat.split(' ').nth(9).unwrap().parse().unwrap())
}

/// Returns how many lists as wide as the map a run makes for each row. It compares a short map with a longer one,
/// which leaves out all that's made just once.
fn lists_per_row(width: usize, args: &str) -> f64 {
    let (short, long) = (10, 40);
    let [fewer, more] = [short, long].map(|rows| {
        // With effects, a ray takes memory when it first meets a proposal. These walls meet them all at the start.
        let (wall, lawn) = ([0, 2000, 7, 0], [0, 0, 0, 1]);
        let folder = map("lists", width, rows, |_, y| if y.is_multiple_of(3) { wall } else { lawn });
        run_counted(&folder, args, KEEP_NOTHING).1 as f64
    });

    let pages_per_list = (4 * width).div_ceil(4096);
    (more - fewer) / (pages_per_list * (long - short)) as f64
}

#[test]
fn the_only_lists_that_are_made_for_each_row_are_the_three_that_the_library_returns() {
    let mut seed = 1_u64;
    for (days, sweeps) in [(1..70, 1.0), (100..250, 2.0), (280..367, 1.0)] {
        for flag in ["", " --effects"] {
            seed = seed.wrapping_mul(6_364_136_223_846_793_005).wrapping_add(1_442_695_040_888_963_407);
            let width = 4000 + (seed >> 33) as usize % 40_000;
            let day = days.start + (seed >> 20) as u32 % (days.end - days.start);

            let args = in_london(width, day) + flag;
            let lists = lists_per_row(width, &args) / sweeps;
            assert_eq!(lists.round(), 3.0, "{args} makes {lists:.1} lists for each row of a sweep");
        }
    }
}

fn md5(text: &str) -> String {
    let mut md5sum = Command::new("md5sum").stdin(Stdio::piped()).stdout(Stdio::piped()).spawn().unwrap();
    md5sum.stdin.take().unwrap().write_all(text.as_bytes()).unwrap();
    String::from_utf8(md5sum.wait_with_output().unwrap().stdout).unwrap()[..32].to_owned()
}

/// Each run is the arguments after the latitude, the MD5 of the CSV, and the faults that it may have, give or
/// take a tenth.
fn check_sample_city(width: usize, rows: usize, runs: &[(&str, &str, usize)]) {
    let folder = sample_city(format!("faults_{width}"), width, rows);
    for &(args, csv_md5, budget) in runs {
        let (csv, faults) = run_counted(&folder, &format!("{width} 1000 51.5 {args}"), "");
        assert_eq!(md5(&csv), csv_md5, "day {args}");
        assert!(faults <= budget + budget / 10, "day {args} had {faults} faults, for a budget of {budget}");
    }

    fs::remove_dir_all(folder).unwrap();
}

#[test]
fn a_whole_city_keeps_to_its_faults_in_summer_and_in_spring() {
    let summer = ("172", "ed0ef688129ad376e380c497a40ae889", 5400);
    let spring = ("80", "0d884036a3e765a2753e7c2b584b4a30", 4100);
    check_sample_city(6000, 4000, &[summer, spring]);
}

#[test]
fn a_very_wide_city_keeps_to_its_faults() {
    check_sample_city(20_000, 1000, &[("172", "560c0984243bbdfe10d74ea183439a4d", 91_000)]);
}

#[test]
fn a_wide_city_keeps_to_its_faults_with_effects() {
    check_sample_city(8000, 500, &[("172 --effects", "44b36f5f490c0e2c19f25e312723d7c0", 9700)]);
}

#[test]
fn a_narrow_city_keeps_to_its_faults() {
    check_sample_city(1000, 4000, &[("172", "b9d3ab3b7cb6478f2a35de79bb130c5e", 340)]);
}
