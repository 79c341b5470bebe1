// The types of generated input that several files of tests use. Times are in whole seconds, unless
// they say otherwise.

import turns { Settings }

// A time that's less than a period, and one that isn't 0 either.
pub type Seconds = Int where 0 <= it <= 59
pub type Phase = Int where 1 <= it <= 59

// A time of up to a period and a half, which is the latest that a report or a plan should be.
pub type Lateness = Int where 0 <= it <= 90

// A time that may be past the silence limit.
pub type Delay = Int where 0 <= it <= 300

// A time in tens of seconds, so that two often coincide.
pub type Tens = Int where 0 <= it <= 9

// Which of a group's peers are quick. The first of a mixed group always is.
pub type Mix = no_peers | all_peers | some_peers

pub fn Mix.settings(self, settings: Settings, index: Int, choices: u8) -> Settings {
  is_chosen = index == 0 or ((choices >> index) & 1) == 1
  Settings { ..settings, is_quick: self == :all_peers or (self == :some_peers and is_chosen) }
}

// How far a peer's range goes to one side of the period.
pub table Reach | time: Duration {
  narrow        | 1s
  medium        | 15s
  wide          | 30s
  widest        | 59s
}

// The lengths are cut to what's left of the period, so one task often takes nearly all of it.
pub data Joiner { start: Seconds, length: Seconds, earlier: Reach, later: Reach }

pub type Joiners = List<Joiner> where 2 <= it.size <= 4

pub fn Joiner.settings(self) -> Settings {
  Settings { period: 60s, shortest: 60s - @earlier.time, longest: 60s + @later.time }
}

// How long after they start a peer's turns are reported.
pub table Lag | time: Duration {
  prompt      | 0s
  slight      | 16s
  half        | 30s
  period      | 60s
  more        | 73s
  limit       | 90s
}
