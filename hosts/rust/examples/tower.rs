//! A 3 m building is proposed on the sunward side of a small park.
use stet_shadows::{Mapper, Park, Row, Sun};

fn main() -> Result<(), Box<dyn std::error::Error>> {
    // For an hour, light comes straight down the rows and descends 1 m in each.
    let sun = Sun { columns: 0, rows: 1, drop: 1000, minutes: 60 };
    let mut mapper = Mapper::new(2, &[sun], &[Park { id: 5, last_row: 3 }])?;

    let empty = Row { existing: vec![0; 2], proposed: vec![0; 2], proposals: vec![0; 2], parks: vec![0; 2] };
    let site = Row { proposed: vec![3000, 0], proposals: vec![7, 0], ..empty.clone() };
    let lawn = Row { parks: vec![5, 5], ..empty };

    for row in [&site, &lawn, &lawn, &lawn] {
        let output = mapper.push(row)?;
        println!("{:?}", output.light.after);
        for report in output.passed {
            println!("park {} loses {} of {} cell-minutes", report.park, report.lost, report.before);
            for share in report.shares {
                println!("proposal {} takes {}", share.proposal, share.lost);
            }
        }
    }

    Ok(mapper.finish()?)
}
