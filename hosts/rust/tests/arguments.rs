//! Gives the job arguments that are unusual or wrong.
mod common;

use common::job::run;
use common::maps::{one_tower, three_towers};
use common::{files, folder_of};
use std::ffi::OsStr;
use std::os::unix::ffi::OsStrExt;

#[test]
fn a_folder_whose_name_is_in_latin_1_is_like_any_other() {
    let plain = three_towers("Zurich", &[1, 2, 3]);
    let name = OsStr::from_bytes(b"Z\xfcrich");
    let latin = folder_of(name, &files(&plain));
    assert_eq!(run(name, "300 1000 51.5 80").unwrap(), run("Zurich", "300 1000 51.5 80").unwrap());
    assert!(files(&latin) == files(&plain));
}

#[test]
fn any_other_argument_that_isnt_utf_8_gets_a_plain_error() {
    let folder = three_towers("not_utf_8", &[1, 2, 3]);
    let earlier = files(&folder);
    for (position, error) in [
        (0, "\u{fffd}: No such file or directory (os error 2)\n"),
        (1, "WIDTH has to be from 1 to 4294967295\n"),
        (2, "CELL_MM has to be from 1 to 1000000\n"),
        (3, "LATITUDE has to be from -90 to 90\n"),
        (4, "DAY_OF_YEAR has to be from 1 to 366\n"),
        (5, "usage: shadow_job FOLDER WIDTH CELL_MM LATITUDE DAY_OF_YEAR [--effects]\n"),
    ] {
        let mut args: [&[u8]; 6] = [b"not_utf_8", b"300", b"1000", b"51.5", b"80", b"--effects"];
        args[position] = b"\xfc";
        assert_eq!(run(OsStr::from_bytes(args[0]), args[1..].join(&b' ')).unwrap_err(), error);
        assert!(files(&folder) == earlier);
    }
}

#[test]
fn only_the_last_argument_may_ask_for_effects() {
    let folder = one_tower("usage");
    for args in [
        "41 1000 0 1 --effect",
        "41 1000 0 1 ",
        "41 1000 0 1 --effects --effects",
        "41 1000 0 1 --effects 1",
        "--effects 41 1000 0 1",
        "41 1000 0 --effects",
    ] {
        assert_eq!(
            run(&folder, args).unwrap_err(),
            "usage: shadow_job FOLDER WIDTH CELL_MM LATITUDE DAY_OF_YEAR [--effects]\n"
        );
    }
}

#[test]
fn a_number_that_is_out_of_range_is_named_and_changes_no_file() {
    let folder = three_towers("out_of_range", &[1, 2, 3]);
    run(&folder, "300 1000 51.5 80").unwrap();
    let earlier = files(&folder);
    for (args, error) in [
        ("0 1000 51.5 172", "WIDTH has to be from 1 to 4294967295\n"),
        ("300 0 51.5 172", "CELL_MM has to be from 1 to 1000000\n"),
        ("300 1000001 51.5 172", "CELL_MM has to be from 1 to 1000000\n"),
        ("300 1000 90.1 172", "LATITUDE has to be from -90 to 90\n"),
        ("300 1000 51.5 0", "DAY_OF_YEAR has to be from 1 to 366\n"),
        ("300 1000 51.5 367", "DAY_OF_YEAR has to be from 1 to 366\n"),
    ] {
        assert_eq!(run(&folder, args).unwrap_err(), error);
        assert!(files(&folder) == earlier, "{args} changed the folder");
    }
}
