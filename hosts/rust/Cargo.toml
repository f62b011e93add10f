[package]
name = "shadow_job"
version = "0.1.0"
edition = "2021"

[dependencies]
stet_shadows = { path = "../../dist/rust" }
