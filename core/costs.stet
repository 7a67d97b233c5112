// The units that everything is priced in.

// The price of one conversion, or of one round's work.
pub type Cost = Int where it >= 0

// A sum of costs. It has room for 2^64 of the largest, so no real run can overflow it.
pub type Total = i128
