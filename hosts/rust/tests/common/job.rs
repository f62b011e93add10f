//! Starts the built job, and reads how it ended. Every test that runs the job does so through `command`.
use std::ffi::OsStr;
use std::os::unix::ffi::OsStrExt;
use std::path::Path;
use std::process::{Child, Command, Stdio};

/// A run's CSV if it exits with 0 and prints no error, or its error if it exits with 1 and prints no CSV.
pub type Ending = Result<String, String>;

/// `args` are the arguments that follow the folder, with a space between each two. They needn't be UTF-8.
pub fn command(folder: impl AsRef<Path>, args: impl AsRef<[u8]>) -> Command {
    let mut job = Command::new(env!("CARGO_BIN_EXE_shadow_job"));
    job.arg(folder.as_ref()).args(args.as_ref().split(|&byte| byte == b' ').map(OsStr::from_bytes));
    job.current_dir(env!("CARGO_TARGET_TMPDIR")).stdout(Stdio::piped()).stderr(Stdio::piped());
    job
}

/// Returns the arguments for a map of 1 m cells in London.
pub fn in_london(width: usize, day: u32) -> String {
    format!("{width} 1000 51.5 {day}")
}

/// Waits for a run to end. The test fails unless it ends in one of the two ways that it may.
pub fn finish(job: Child) -> Ending {
    let output = job.wait_with_output().unwrap();
    let [csv, error] = [output.stdout, output.stderr].map(|bytes| String::from_utf8(bytes).unwrap());
    match output.status.code() {
        Some(0) if error.is_empty() => Ok(csv),
        Some(1) if csv.is_empty() => Err(error),
        _ => panic!("{}, after {csv:?} and {error:?}", output.status),
    }
}

pub fn run(folder: impl AsRef<Path>, args: impl AsRef<[u8]>) -> Ending {
    finish(command(folder, args).spawn().unwrap())
}
