[package]
name = "shadow_job"
version = "0.1.0"
edition = "2021"
rust-version = "1.89" # For File::lock.

[dependencies]
stet_shadows = { path = "../../dist/rust" }
