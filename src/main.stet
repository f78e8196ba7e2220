// strata runs one report on sites whose databases are at different versions.
fn main() {}
