// Makes "Pull the Hose Tight" puzzles.

fn main() {}
