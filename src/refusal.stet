// The failure for a request that the book's rules don't allow. `reason` is written for the clerk.
pub data Refusal { reason: Text }

pub fn refuse(reason: Str) -> never { fail Refusal { reason } }
