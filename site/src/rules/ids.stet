// Each kind of id is a type of its own, so that one can't be passed in place of another.

pub type MuseumId = distinct Int
pub type LoanId = distinct Int
pub type LotId = distinct Int
pub type ShipmentId = distinct Int
