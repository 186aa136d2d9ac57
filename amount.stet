// A whole number of whatever unit the caller counts in, such as MiB or rows.
pub type Amount = Int where it >= 0
