//! Runs the built job one step at a time, where a step is a call that touches a file. So a test can change
//! the folder, start another run or fail a call at an exact point, and can try every point in turn.
use super::job::{self, in_london, Ending};
use super::maps::map;
use super::{files, folder_of, Files};
use std::io::{BufRead, BufReader, Write};
use std::os::{fd::OwnedFd, unix::net::UnixStream};
use std::path::{Path, PathBuf};
use std::process::{self, Child, Command};
use std::{fs, sync::LazyLock};

/// Every map that's stepped through is as wide as the three towers.
pub const WIDTH: usize = 300;

static HOOKS: LazyLock<PathBuf> = LazyLock::new(|| {
    // It's built under another name, in case other tests are using the last one.
    let hooks = Path::new(env!("CARGO_TARGET_TMPDIR")).join("stepped.so");
    let built = hooks.with_extension(process::id().to_string());
    let mut cc = Command::new("cc");
    cc.args(["-shared", "-fPIC", "tests/common/stepped.c", "-ldl", "-o"]).arg(&built);
    assert!(cc.status().unwrap().success());
    fs::rename(built, &hooks).unwrap();
    hooks
});

pub struct Run {
    job: Child,
    socket: BufReader<UnixStream>,
    /// The call that the run is about to make, as stepped.c names it. It's empty once the run has ended.
    pub call: String,
}

impl Run {
    pub fn start(folder: &Path, day: u32) -> Run {
        let (ours, theirs) = UnixStream::pair().unwrap();
        let job = job::command(folder, in_london(WIDTH, day))
            .env("LD_PRELOAD", &*HOOKS)
            .stdin(OwnedFd::from(theirs))
            .spawn()
            .unwrap();

        let mut run = Run { job, socket: BufReader::new(ours), call: String::new() };
        run.listen();
        run
    }

    fn listen(&mut self) {
        self.call.clear();
        self.socket.read_line(&mut self.call).unwrap();
        self.call.pop();
    }

    /// Lets the run make its call, or has the call fail for lack of space.
    pub fn step(&mut self, fails: bool) {
        self.socket.get_mut().write_all(&[u8::from(fails)]).unwrap();
        self.listen();
    }

    /// Takes this many steps, or fewer if the run ends.
    pub fn skip(mut self, steps: usize) -> Run {
        for _ in 0..steps {
            if !self.call.is_empty() {
                self.step(false);
            }
        }

        self
    }

    /// Runs to the end, and fails the calls that `fails` picks.
    pub fn finish_with(mut self, mut fails: impl FnMut(&str) -> bool) -> Ending {
        while !self.call.is_empty() {
            let fails = fails(&self.call);
            self.step(fails);
            assert_ne!(self.call, "wait", "another run has to finish first");
        }

        job::finish(self.job)
    }

    pub fn finish(self) -> Ending {
        self.finish_with(|_| false)
    }

    pub fn kill(mut self) {
        self.job.kill().unwrap();
        self.job.wait().unwrap();
    }
}

/// What a run by itself prints, leaves in its folder, and calls on the way.
pub struct Undisturbed {
    pub csv: String,
    pub files: Files,
    pub calls: Vec<String>,
}

impl Undisturbed {
    pub fn run(folder: &Path, day: u32) -> Undisturbed {
        let mut calls = Vec::new();
        let ending = Run::start(folder, day).finish_with(|call| {
            calls.push(call.to_owned());
            false
        });

        Undisturbed { csv: ending.unwrap(), files: files(folder), calls }
    }

    /// Returns how many steps come before each call of one kind.
    pub fn steps_to(&self, call: &str) -> Vec<usize> {
        (0..self.calls.len()).filter(|&step| self.calls[step] == call).collect()
    }
}

/// A map that has day 80's results, and what a run on day 172 makes of it. That day takes two sweeps.
pub struct Study {
    folder: PathBuf,
    pub earlier: Files,
    pub summer: Undisturbed,
}

impl Study {
    pub fn of(folder: PathBuf) -> Study {
        let earlier = Undisturbed::run(&folder, 80).files;
        Study { summer: Undisturbed::run(&folder, 172), earlier, folder }
    }

    /// A lawn with a line of towers, and so few rows that a test can try every step of a run.
    pub fn small(name: &str, height: i32) -> Study {
        let (tower, lawn) = ([0, height, 7, 0], [0, 0, 0, 1]);
        Study::of(map(name, WIDTH, 3, |x, y| if y == 1 && x.is_multiple_of(20) { tower } else { lawn }))
    }

    /// Puts the folder back as it was after day 80.
    pub fn reset(&self) -> PathBuf {
        folder_of(&self.folder, &self.earlier)
    }

    /// Returns a step in the middle of each sweep.
    pub fn mid_sweeps(&self) -> [usize; 2] {
        let writes = self.summer.steps_to("write");
        [writes[writes.len() / 4], writes[writes.len() * 3 / 4]]
    }
}
