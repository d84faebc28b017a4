// Writes a number as the report and the picture both do.

// Has no trailing zeros. Adding 0 turns a negative zero into a plain one.
pub fn number(value: F64, places: Int) -> Text { (value.round_to(places) + 0.0).without_exponent() }
