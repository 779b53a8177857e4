// A stamp is a number that's one segment's own, and is mixed into the CRCs that are written there.
// A tenant can give its bytes any CRC, and does so just by ending each record in its own, so only
// the stamp shows whose segment they're in.

pub data Stamp { bits: u32 }

// This one leaves a CRC as it is.
pub const blank = Stamp { bits: 0 }

// Returns the CRC as it's written.
pub fn Stamp.put_on(self, plain_crc: u32) -> u32 { plain_crc ^ @bits }

// Returns the plain CRC, if this is the stamp that it was written with.
pub fn Stamp.take_off(self, written_crc: u32) -> u32 { written_crc ^ @bits }

// Returns a stamp that depends on some other bytes too, given their CRC.
pub fn Stamp.tied_to(self, other_crc: u32) -> Stamp { Stamp { bits: @put_on(other_crc) } }
