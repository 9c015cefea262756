// The record of what happened, from which every balance is worked out.
import time { Date }
import ./loans { Count }

pub type Movement = handover(from: Text, to: Text) | purchase(by: Text) | loss(by: Text)

pub data Slip { number: Text, date: Date, kind: Text, count: Count, movement: Movement }
  where not (movement is :handover(from, to) and from == to), "a handover needs two parties"

pub type Entry = slip(Slip)

pub fn Entry.date(self) -> Date {
  match self {
    :slip(slip) => slip.date
  }
}
