//! Sets the suns that the job gives the library beside the real sun of 2027.
#[path = "../src/solar.rs"]
mod solar;

use solar::Edge;

/// Returns the declination and the hour angle of each of a day's suns, in degrees, from its direction alone.
fn sky(latitude: f64, day: u32, cell_mm: u32) -> Vec<(f64, f64)> {
    let (sin, cos) = latitude.to_radians().sin_cos();
    let mut sky = Vec::new();
    for (edge, sign) in [(Edge::South, -1.0), (Edge::North, 1.0)] {
        for sun in solar::suns(latitude, day, cell_mm, edge) {
            assert_eq!(sun.minutes, 15);
            let (west, north, up) =
                (sun.columns as f64, sign * sun.rows as f64, sun.drop as f64 / f64::from(cell_mm));
            let (toward_pole, toward_meridian) = (north * cos + up * sin, up * cos - north * sin);
            let declination = toward_pole.atan2(west.hypot(toward_meridian));
            sky.push((declination.to_degrees(), west.atan2(toward_meridian).to_degrees()));
        }
    }

    sky
}

#[test]
fn the_declination_is_the_almanacs() {
    let days = [1, 35, 80, 110, 172, 266, 290, 355, 366];
    let almanac = [-22.99, -16.21, 0.26, 11.54, 23.43, -0.10, -9.27, -23.43, -23.01];
    for (day, real) in days.into_iter().zip(almanac) {
        let sky = sky(51.5, day, 1000);
        assert!(sky.len() >= 30);
        for (declination, _) in sky {
            assert!((declination - real).abs() <= 0.05, "day {day} has {declination:.2}, and not {real}");
        }
    }
}

/// The real declination at noon in Greenwich, by another way than the job's. The sun's longitude is a multiple
/// of 90° at each equinox and solstice, and a polynomial through their times gives it in between.
fn real_declination(day: u32) -> f64 {
    // The day of 2027, hour and minute, from the equinox of September 2026 to the solstice of June 2028.
    let seasons = [
        (-99, 0, 5),
        (-10, 20, 50),
        (79, 20, 25),
        (172, 14, 11),
        (266, 6, 2),
        (356, 2, 42),
        (445, 2, 17),
        (537, 20, 2),
    ];
    let times = seasons.map(|(day, hour, minute)| f64::from(day) + f64::from(60 * hour + minute) / 1440.0);
    let noon = f64::from(day) + 0.5;
    let weight = |i: usize| -> f64 {
        (0..8).filter(|&j| j != i).map(|j| (noon - times[j]) / (times[i] - times[j])).product()
    };

    let longitude: f64 = (0..8).map(|i| weight(i) * (90.0 * i as f64 - 180.0)).sum();
    (23.436_f64.to_radians().sin() * longitude.to_radians().sin()).asin().to_degrees()
}

#[test]
fn on_every_day_and_at_every_latitude_each_quarter_hour_of_daylight_has_the_real_sun() {
    for day in 1..=366 {
        let real = real_declination(day);
        for (latitude, cell_mm) in
            [(-90.0, 1000), (-33.9, 1_000_000), (0.0, 1), (51.5, 1000), (70.0, 250), (90.0, 1000)]
        {
            let (sky, case) = (sky(latitude, day, cell_mm), format!("day {day} at latitude {latitude}"));

            // The rule allows 0.05°, and the polynomial may be 0.02° out.
            for (declination, _) in &sky {
                assert!((declination - real).abs() <= 0.03, "{case} has {declination:.2}, and not {real:.2}");
            }

            // The middle of each quarter hour has one sun if the real one is up, and none if it's down.
            let (latitude, real) = (latitude.to_radians(), real.to_radians());
            for hour_angle in (0..96).map(|quarter| (f64::from(quarter) - 47.5) * 3.75) {
                let count = sky.iter().filter(|sun| (sun.1 - hour_angle).abs() < 0.001).count();
                let up =
                    latitude.sin() * real.sin() + latitude.cos() * real.cos() * hour_angle.to_radians().cos();
                let is_on_horizon = up.asin().to_degrees().abs() < 0.03;
                assert!(
                    count == usize::from(up > 0.0) || is_on_horizon && count <= 1,
                    "{case}, at {hour_angle}°"
                );
            }
        }
    }
}
