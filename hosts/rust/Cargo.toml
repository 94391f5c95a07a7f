[package]
name = "crew_list"
version = "0.1.0"
edition = "2021"

[dependencies]
stet_passport_lines = { path = "../../dist/rust" }
