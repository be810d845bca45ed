[package]
name = "handler_table"
version = "1.0.0"
edition = "2024"
