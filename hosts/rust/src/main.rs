//! Streams a city's rasters through the library for one day, and prints what each park loses as CSV.
//! With `--effects`, it prints what each proposal does to each park instead.
mod args;
mod folder;
mod inputs;
mod outputs;
mod raster;
mod results;
mod solar;
mod sweeps;
mod totals;
mod turn;

use args::Args;
use folder::Folder;
use inputs::Inputs;
use outputs::Outputs;
use std::io::{self, Write};
use std::{error::Error, process::ExitCode};

type Result<T> = std::result::Result<T, Box<dyn Error>>;

fn main() -> ExitCode {
    let args: Vec<_> = std::env::args_os().skip(1).collect();
    match Args::parse(&args).and_then(|args| run(&args)) {
        Ok(()) => ExitCode::SUCCESS,
        Err(error) => {
            // eprintln! would panic if this can't be written either.
            let _ = writeln!(io::stderr(), "{error}");
            ExitCode::FAILURE
        }
    }
}

fn run(args: &Args) -> Result<()> {
    let folder = Folder::enter(&args.folder)?;
    let mut inputs = Inputs::open(&folder, args.width)?;
    let mut outputs = Outputs::create(&folder, args.width, inputs.rows)?;
    let parks = sweeps::sweep_day(args, &mut inputs, &mut outputs)?;

    // Syncing can take seconds, so the last look at the inputs comes after it.
    outputs.sync()?;
    inputs.check_stamps()?;

    // This comes first, so that neither the rasters nor the next run wait for whoever reads the CSV.
    outputs.publish()?;
    let printed = if args.has_effects { totals::print_effects(&parks) } else { totals::print(&parks) };
    printed.map_err(|error| {
        format!("the rasters were replaced, but the CSV couldn't be written: {error}").into()
    })
}
