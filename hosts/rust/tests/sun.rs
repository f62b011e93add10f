//! Sets the suns that the job gives the library beside the real sun of 2027.
#[path = "../src/solar.rs"]
mod solar;

use solar::Edge;

/// Returns the declination and the hour angle of each of a day's suns, in degrees, from its direction alone.
fn sky(latitude: f64, day: u32, cell_mm: u32) -> Vec<(f64, f64)> {
    let (sin, cos) = latitude.to_radians().sin_cos();
    let mut sky = Vec::new();
    for (edge, sign) in [(Edge::South, -1.0), (Edge::North, 1.0)] {
        for sun in solar::suns(latitude, day, cell_mm, edge) {
            assert_eq!(sun.minutes, 15);
            let (west, north, up) =
                (sun.columns as f64, sign * sun.rows as f64, sun.drop as f64 / f64::from(cell_mm));
            let (toward_pole, toward_meridian) = (north * cos + up * sin, up * cos - north * sin);
            let declination = toward_pole.atan2(west.hypot(toward_meridian));
            sky.push((declination.to_degrees(), west.atan2(toward_meridian).to_degrees()));
        }
    }

    sky
}

#[test]
fn the_declination_is_the_almanacs() {
    let days = [1, 35, 80, 110, 172, 266, 290, 355, 366];
    let almanac = [-22.99, -16.21, 0.26, 11.54, 23.43, -0.10, -9.27, -23.43, -23.01];
    for (day, real) in days.into_iter().zip(almanac) {
        let sky = sky(51.5, day, 1000);
        assert!(sky.len() >= 30);
        for (declination, _) in sky {
            assert!((declination - real).abs() <= 0.05, "day {day} has {declination:.2}, and not {real}");
        }
    }
}
