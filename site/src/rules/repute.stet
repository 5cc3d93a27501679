// Word of how the family answers pleas gets round to every neighbor.
import ./stock { Count }
import ./young { Share }

pub const best_name = 60
pub const worst_name = -60

// A name this far from 0 earns a title, for better or worse.
pub const notable_name = 20

pub type Name = Int where worst_name <= it <= best_name

// `room` is the percentage of their usual room that keepers offer, and `restored` is the percentage
// of what went into a winter that help may bring the family back to.
pub table Repute | title: Str     | room: Size | restored: Size {
  tight_fisted   | "Tight-fisted" | 50         | 50
  fair           | "Fair"         | 100        | 75
  open_handed    | "Open-handed"  | 150        | 100
}

pub fn repute_at(name: Name) -> Repute {
  claim (result == :tight_fisted) == (name <= -20) and (result == :open_handed) == (name >= 20)

  if name <= -notable_name { return :tight_fisted }
  if name >= notable_name { :open_handed } else { :fair }
}

// The room that's offered by a keeper who has `usual` for a fair family.
pub fn Repute.room_from(self, usual: Count) -> Count { usual * @room / 100 }

// The least share that's taken by a keeper who takes `usual` from a fair family.
pub table share_from(repute: Repute, usual: Share) -> Share {
  :tight_fisted | :sixth             => :quarter
  :tight_fisted | :quarter           => :third
  :tight_fisted | :third or :half    => :half
  :fair         | _                  => usual
  :open_handed  | :sixth or :quarter => :sixth
  :open_handed  | :third             => :quarter
  :open_handed  | :half              => :third
}

pub type Cause = gift | snub | heir

pub data NameChange { year: Int, cause: Cause, from: Name, to: Name }
