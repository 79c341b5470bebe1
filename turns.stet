// Lets independent peers spread their repeating tasks evenly around a shared period.
//
// The package reads no clock and sends nothing. Its caller reports the turns that it takes and
// hears, and asks when to take the next. All times are on the caller's own monotonic clock, so the
// peers' clocks needn't agree.

pub module

must only panic explicitly

import ./settings as config

pub type Settings = config.Settings
pub type BadSettings = config.BadSettings

// One run of a peer's task. A task that takes no time to speak of has a duration of 0s.
pub data Turn { start: MonotonicTime, duration: Duration }

pub type BadTurn = negative_duration | out_of_order | clock_exhausted

pub BadTurn is Shown {
  fn text(self) -> Text {
    match self {
      :negative_duration => "a turn can't have a negative duration"
      :out_of_order => "a peer's turn has to start after its last one did"
      :clock_exhausted => "the turn after this one could be later than the clock can count"
    }
  }
}

// One peer's view of the period.
pub type Peer {
  pub readonly id: u64,
  pub readonly settings: Settings,
  pub readonly last_turn: Turn? = none,
  first_start: MonotonicTime,
}
  claim @settings.problem() is none
  claim if @last_turn is some(last) { last.duration >= 0s and has_time_after(last, @settings) }

// Makes a peer whose first turn is due at first_start. No other peer may have the same id.
pub fn Peer.new(id: u64, settings: Settings, first_start: MonotonicTime) -> Peer fails BadSettings {
  if settings.problem() is some(problem) { fail problem }
  Peer { id, settings, first_start }
}

// Records a turn that this peer took. Give the time that it really started, even if that was late.
pub fn Peer.record_turn(edit self, turn: Turn) fails BadTurn {
  claim if succeeds { @last_turn == turn } else { identical(self, old self) }

  if turn.duration < 0s { fail :negative_duration }
  if @last_turn is some(last) and turn.start <= last.start { fail :out_of_order }
  if not has_time_after(turn, @settings) { fail :clock_exhausted }
  @last_turn = turn
}

// Returns when this peer's next turn should start.
pub fn Peer.next_start(self) -> MonotonicTime {
  claim if @last_turn is some(last) {
    @settings.shortest <= result - last.start <= @settings.longest
  }

  last = @last_turn else return @first_start
  last.start + @settings.period
}

// Times stop at the end of the clock's range, which would cut an interval short.
fn has_time_after(turn: Turn, settings: Settings) -> Bool {
  settings.period <= MonotonicTime.distant_future() - turn.start
}
