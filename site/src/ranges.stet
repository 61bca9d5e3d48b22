// A whole number from `low` to `high`. A NumberField reads its range from this type, so each range
// is written only once.
pub type Within<low, high> = Int where low <= it <= high
