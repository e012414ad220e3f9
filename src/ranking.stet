// What the report's ranked lists share: confused pairs, submissions to discuss, and analysts.

// How many entries a list shows. It comes from --top.
pub type Top = Int where it >= 1, "has to be at least 1"
