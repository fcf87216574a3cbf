// The people in the kitchen, their habits, and what they hold against Kit, who is the player.

// The three who have a quarrel with Kit. Each has a habit: `lead` minutes after its first sign
// comes a quiet moment, which is the only time that they can hear what Kit really means.
pub table Relative | title: Str | lead: Int {
  mum              | "Mum"      | 45
  davy             | "Davy"     | 50
  ros              | "Aunt Ros" | 48
}

// Who answers to this name, in lower case.
pub table relative_called(name: Str) -> Relative? {
  "mum" or "jean" or "gran" => :mum
  "davy" or "david"         => :davy
  "ros" or "rosalind"       => :ros
  _                         => none
}

// These are in minutes. The walk ends as Davy's quiet moment begins, and the whistle as Ros's does.
pub const quiet_length = 10
pub const walk_length = 20
pub const whistle_length = 3

// On any evening, each relative is nursing one of their two.
pub table Grievance | holder: Relative {
  funeral           | :mum
  goodbye           | :mum
  hospital          | :davy
  stopwatch         | :davy
  birthplace        | :ros
  beans             | :ros
}

// Davy and Ros cancel out, so the house goes the way that Kit does.
pub type Vote = keep | sell
