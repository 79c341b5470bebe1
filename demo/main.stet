// Four peers start their tasks at the same instant, and spread out. A fifth overfills the period,
// and then one leaves. Time is simulated, so this finishes at once. Each row is one minute, with a
// column for each second, and a # where turns overlap.
import turns { Peer, Settings, Turn }

const settings = Settings { period: 60s, shortest: 50s, longest: 70s }

data Worker { peer: Peer, task_time: Duration }

// A worker's id is its letter in the picture.
fn new_worker(letter: u8, task_time: Duration, first_start: MonotonicTime) -> Worker {
  Worker { peer: Peer.new(letter, settings, first_start), task_time }
}

// Takes every turn that's due before `end`, and returns them with their peers' ids.
fn run_until(edit workers: List<Worker>, end: MonotonicTime) -> List<(u64, Turn)> {
  var taken = List<(u64, Turn)>()
  while workers.map(worker => worker.peer.next_start()).min() is some(now) and now < end {
    var started = List<(u64, Turn)>()
    for edit worker in workers {
      if worker.peer.next_start() > now { continue }
      turn = Turn { start: now, duration: worker.task_time }
      worker.peer.record_turn(turn)
      started.push((worker.peer.id, turn))
    }

    // A real program would broadcast its turn here, and observe those that it receives.
    for (id, turn) in started {
      for edit worker in workers { worker.peer.observe(id, turn, now) }
    }

    taken.append(started)
  }

  taken
}

fn draw_minute(history: [(u64, Turn)], start: MonotonicTime) -> Text {
  var row = ""
  for second in 0..60 {
    instant = start + second * 1s + 500ms
    running = history.filter(((_, turn)) => turn.start <= instant < turn.start + turn.duration)
    row.push_char(match running {
      [] => '.'
      [(id, _)] => Char(u8(id))
      else => '#'
    })
  }

  row
}

fn main() {
  origin = Clock.monotonic()
  var history = List<(u64, Turn)>()
  var workers: List<Worker> = [
    new_worker('A', 4s, origin),
    new_worker('B', 20s, origin),
    new_worker('C', 4s, origin),
    new_worker('D', 8s, origin),
  ]

  for minute in 0..25 {
    start = origin + minute * 1m
    if minute == 10 {
      Console.print("E arrives")
      workers.push(new_worker('E', 28s, start))
    } else if minute == 15 {
      Console.print("B leaves, and tells nobody")
      workers.retain(worker => worker.peer.id != 'B')
    }

    history.append(run_until(edit workers, start + 1m))
    Console.print("{draw_minute(history, start)}  {workers[0].peer.status().name}")
  }
}
