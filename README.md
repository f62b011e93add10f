# Shadows

A library for Rust that turns the rows of a city's height map into minutes of sunlight.
