// Word of how the family answers pleas gets round to every neighbor.

pub const best_name = 60
pub const worst_name = -60

// A name this far from 0 earns a title, for better or worse.
pub const notable_name = 20

pub type Name = Int where worst_name <= it <= best_name

pub table Repute | title: Str {
  tight_fisted   | "Tight-fisted"
  fair           | "Fair"
  open_handed    | "Open-handed"
}

pub fn repute_at(name: Name) -> Repute {
  claim (result == :tight_fisted) == (name <= -20) and (result == :open_handed) == (name >= 20)

  if name <= -notable_name { return :tight_fisted }
  if name >= notable_name { :open_handed } else { :fair }
}

pub type Cause = gift | snub | heir

pub data NameChange { year: Int, cause: Cause, from: Name, to: Name }
