[package]
name = "bistro"
version = "0.1.0"
edition = "2021"

[dependencies]
stet_rota = { path = "../../dist/rust" }
