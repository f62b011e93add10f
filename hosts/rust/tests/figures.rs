//! Checks the figures that the job gives for small maps whose answers are known.
mod common;

use common::job::run;
use common::maps::{map, one_tower, three_towers, ONE_TOWER_SIDE as SIDE};
use common::{rasters, read_cells, OUTPUTS};
use std::path::Path;

/// Runs the job, checks its CSV against its rasters, and returns the losses of the two parks.
fn losses(name: &str, latitude_and_day: &str, daylight: i32) -> (i32, i32) {
    let folder = one_tower(name);
    let csv = run(&folder, format!("41 1000 {latitude_and_day}")).unwrap();
    assert!(read_cells(&folder, "before.u32").iter().all(|&minutes| minutes == daylight));

    let lost = read_cells(&folder, "lost.u32");
    let after: Vec<_> = lost.iter().map(|lost| daylight - lost).collect();
    assert_eq!(read_cells(&folder, "after.u32"), after);

    let (north, south): (i32, i32) = (lost[..19 * SIDE].iter().sum(), lost[22 * SIDE..].iter().sum());
    let line = |park, lost| {
        let shares = if lost > 0 { format!("7={lost},7=100") } else { String::from(",") };
        format!("{park},779,0,{},{},{lost},0,{shares}", 779 * daylight, 779 * daylight - lost)
    };

    assert_eq!(csv.lines().skip(1).collect::<Vec<_>>(), [line(1, north), line(2, south)]);
    (north, south)
}

#[test]
fn winter_shadows_fall_toward_the_pole() {
    assert!(matches!(losses("london_winter", "51.5 355", 450), (1.., 0)));
    assert!(matches!(losses("falklands_winter", "-51.5 172", 450), (0, 1..)));
}

#[test]
fn summer_shadows_fall_on_both_sides() {
    assert!(matches!(losses("london_summer", "51.5 172", 990), (1.., 1..)));
}

#[test]
fn a_polar_night_has_nothing_to_lose() {
    assert_eq!(losses("polar_night", "85 355", 0), (0, 0));
}

#[test]
fn an_equinox_shadow_at_45_degrees_reaches_as_far_north_as_the_tower_is_high() {
    let folder = one_tower("equinox");
    run(&folder, "41 950 45 81").unwrap();
    let lost = read_cells(&folder, "lost.u32");
    let rows_north = (0..19).filter(|y| lost[y * SIDE + 20] > 0).count();
    assert_eq!(rows_north, 10); // 10 m is 10.5 cells.
}

#[test]
fn a_park_at_the_tip_of_an_equinox_shadow_loses_what_it_would_under_the_real_sun() {
    let folder = map("shadow_tip", 300, 210, |x, y| match (x, y) {
        (125..=174, 0..=49) => [0, 0, 0, 1],
        (130..=169, 170..=209) => [0, 100_000, 1, 0],
        _ => [0; 4],
    });

    for (day, losses) in [(266, 14_000..=18_000), (80, 11_000..=12_000)] {
        let csv = run(&folder, format!("300 1000 51.5 {day}")).unwrap();
        let figures: Vec<_> = csv.lines().nth(1).unwrap().split(',').collect();
        assert_eq!(figures[3], "1800000");
        assert!(losses.contains(&figures[5].parse().unwrap()), "day {day} loses {}", figures[5]);
    }
}

#[test]
fn a_tower_that_covers_a_park_takes_all_its_sunlight() {
    let is_park = |x, y| (20..80).contains(&x) && (20..80).contains(&y);
    let folder = map("built_over", 100, 100, |x, y| if is_park(x, y) { [0, 60_000, 7, 1] } else { [0; 4] });

    // Day 172 takes both sweeps.
    for (day, daylight, line) in [
        (80, 720, "1,3600,3600,2592000,0,2592000,0,7=2592000,7=100"),
        (172, 990, "1,3600,3600,3564000,0,3564000,0,7=3564000,7=100"),
    ] {
        let csv = run(&folder, format!("100 1000 51.5 {day}")).unwrap();
        assert_eq!(csv.lines().skip(1).collect::<Vec<_>>(), [line]);

        let rasters = OUTPUTS.map(|name| read_cells(&folder, name));
        for cell in (0..100 * 100).filter(|cell| is_park(cell % 100, cell / 100)) {
            assert_eq!(rasters.each_ref().map(|raster| raster[cell]), [daylight, 0, daylight]);
        }
    }
}

#[test]
fn each_share_has_its_percentage_of_the_whole_days_loss() {
    // Day 172 takes both sweeps.
    for (proposed, day, line) in [
        (&[1, 2, 3][..], 80, "1,6000,0,4320000,3012120,1307880,0,1=573690 2=479940 3=254250,1=44 2=37 3=19"),
        (&[], 80, "1,6000,0,4320000,4320000,0,0,,"),
        (&[1, 3], 172, "1,6000,0,5940000,4989585,950415,0,1=243360 3=707055,1=26 3=74"),
    ] {
        assert_eq!(
            run(three_towers("percents", proposed), format!("300 1000 51.5 {day}")).unwrap(),
            format!("park,cells,changed_cells,before,after,lost,gained,shares,percents\n{line}\n")
        );
    }
}

#[test]
fn the_percentages_of_three_equal_shares_add_up_to_100() {
    let folder = map("thirds", 3, 1, |x, _| [0, 1000, [8, 2, 6][x], 1]);
    let csv = run(&folder, "3 1000 51.5 172").unwrap();
    assert_eq!(csv.lines().nth(1), Some("1,3,3,2970,0,2970,0,2=990 6=990 8=990,2=34 6=33 8=33"));
}

/// Runs the job with effects, and returns the lines under the heading.
fn effects(folder: &Path, args: &str) -> Vec<String> {
    let csv = run(folder, format!("{args} --effects")).unwrap();
    assert_eq!(csv.lines().next(), Some("park,proposal,park_before,park_lost,share,alone,spared"));
    csv.lines().skip(1).map(String::from).collect()
}

#[test]
fn refusing_the_tall_tower_spares_little_of_its_share() {
    let folder = three_towers("three_towers", &[1, 2, 3]);
    let equinox = [
        "1,1,4320000,1307880,573690,573690,63900",
        "1,2,4320000,1307880,479940,989730,479940",
        "1,3,4320000,1307880,254250,254250,254250",
    ];
    let both_sweeps = [
        "1,1,5940000,1127085,243360,243360,116760",
        "1,2,5940000,1127085,176670,303270,176670",
        "1,3,5940000,1127085,707055,707055,707055",
    ];

    for (args, lines) in [("300 1000 51.5 80", equinox), ("300 1000 51.5 172", both_sweeps)] {
        assert_eq!(effects(&folder, args), lines);
        let with_effects = rasters(&folder);
        run(&folder, args).unwrap();
        assert!(rasters(&folder) == with_effects);
    }
}

#[test]
fn with_no_effects_there_is_only_the_heading() {
    assert!(effects(&one_tower("no_effects"), "41 1000 85 355").is_empty());
}

#[test]
fn a_proposal_is_left_out_if_its_two_sweeps_cancel() {
    // The midnight sun circles a park that proposal 6 sinks. Proposal 2 builds a low wall to its north.
    let (wall, pit) = ([0, 400, 2, 0], [0, -400, 6, 1]);
    let lines = |south| effects(&map("cancel", 1, 3, |_, y| [wall, pit, south][y]), "1 1000 90 172");
    assert_eq!(lines([0; 4]), ["1,2,1440,210,0,0,210", "1,6,1440,210,210,0,210"]);

    // If it also takes down the same wall to the south, refusing it only moves the shade.
    assert_eq!(lines([400, 0, 2, 0]), ["1,6,1440,210,210,210,210"]);
}
