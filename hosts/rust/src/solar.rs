//! Where the sun is during a day. It ignores refraction, and keeps one declination all day.
use stet_shadows::Sun;

const MINUTES_PER_SUN: u32 = 15;

/// The largest count of cells that the library takes in a direction.
const SCALE: f64 = 1_000_000.0;

/// The edge of the map that a sweep starts from.
#[derive(Clone, Copy, PartialEq)]
pub enum Edge {
    South,
    North,
}

/// Returns the suns of one day that shine from an edge's side, for a map whose columns run from west to east.
pub fn suns(latitude_degrees: f64, day_of_year: u32, cell_mm: u32, edge: Edge) -> Vec<Sun> {
    let latitude = latitude_degrees.to_radians();
    let declination = declination(day_of_year);

    let mut suns = Vec::new();
    for start in (0..24 * 60).step_by(MINUTES_PER_SUN as usize) {
        let minutes_past_noon = f64::from(start) + f64::from(MINUTES_PER_SUN) / 2.0 - 720.0;
        let hour_angle = (minutes_past_noon / 4.0).to_radians();
        let west = declination.cos() * hour_angle.sin();
        let toward_meridian = declination.cos() * hour_angle.cos();
        let north = declination.sin() * latitude.cos() - toward_meridian * latitude.sin();
        let up = declination.sin() * latitude.sin() + toward_meridian * latitude.cos();

        let drop = (up * SCALE * f64::from(cell_mm)).round() as i64;
        if drop > 0 && (north > 0.0) == (edge == Edge::North) {
            let (columns, rows) = ((west * SCALE).round() as i64, (north.abs() * SCALE).round() as i64);
            suns.push(Sun { columns, rows, drop, minutes: MINUTES_PER_SUN });
        }
    }

    suns
}

/// Returns the sun's declination in radians, at noon in Greenwich on a day of 2027. Day 366 is the day after 365.
/// This is the Astronomical Almanac's short formula, which is good to 0.01°.
fn declination(day_of_year: u32) -> f64 {
    let days = f64::from(9861 + day_of_year); // Since noon on 1 January 2000.
    let mean_longitude = 280.460 + 0.985_647_4 * days;
    let mean_anomaly = (357.528 + 0.985_600_3 * days).to_radians();
    let longitude = mean_longitude + 1.915 * mean_anomaly.sin() + 0.020 * (2.0 * mean_anomaly).sin();
    let tilt = 23.439 - 0.000_000_4 * days;
    (tilt.to_radians().sin() * longitude.to_radians().sin()).asin()
}

#[cfg(test)]
mod tests {
    use super::*;

    #[test]
    fn a_london_midwinter_has_eight_hours_of_low_southern_sun() {
        let day = suns(51.5, 355, 1000, Edge::South);
        assert_eq!(day.len(), 30);
        assert!(suns(51.5, 355, 1000, Edge::North).is_empty());

        // Morning light travels west, toward lower columns.
        assert!(day[0].columns < 0 && day[29].columns > 0);
        let noon = &day[15];
        assert_eq!((noon.drop as f64 / 1000.0).atan2(noon.rows as f64).to_degrees().round(), 15.0);
    }

    #[test]
    fn a_london_midsummer_needs_both_sweeps() {
        let count = |edge| suns(51.5, 172, 1000, edge).len();
        assert_eq!((count(Edge::South), count(Edge::North)), (38, 28));
    }
}
