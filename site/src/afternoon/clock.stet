// The afternoon's timetable, in seconds since the kick-off at one o'clock.
import ./moves { Turn }

const minute = 60
pub const tea = 120 * minute
pub const after_tea = 140 * minute
pub const tools_down = 300 * minute

pub fn time_of_day(seconds: Int) -> Text {
  "{1 + seconds / (60 * minute)}:{(seconds / minute % 60).zero_pad(2)} pm"
}

// Gives the turns their times. The waller stops for tea on the dot, and is done with
// `minutes_spare`.
pub fn schedule(turns: [Turn], before_tea: Int, minutes_spare: Int) -> List<Turn> {
  spread(turns[..before_tea], 0, tea)
    + spread(turns[before_tea..], after_tea, tools_down - minutes_spare * minute)
}

fn spread(turns: [Turn], from: Int, to: Int) -> List<Turn> {
  all_jobs = turns.sum(turn => turn.jobs().size)
  var timed = List<Turn>(), done = 0
  for turn in turns {
    starts = from + (to - from) * done / all_jobs
    done += turn.jobs().size
    timed.push(Turn { ..turn, starts, ends: from + (to - from) * done / all_jobs })
  }

  timed
}
