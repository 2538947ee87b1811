// Parts of a leg of road, in whole millimeters from its start.

// It includes `from` and not `to`.
pub data Span { from: Int, to: Int }

pub fn Span.has(self, spot: Int) -> Bool { @from <= spot < @to }
