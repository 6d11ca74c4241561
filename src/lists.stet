// Helpers for lists that know nothing of claims or pictures.

// The positions in a list of this size, in order.
pub fn positions(count: Size) -> List<Size> { List.filled_by(count, at => at) }
