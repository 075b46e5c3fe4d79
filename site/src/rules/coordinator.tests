// A pretend coordinator, whose steps the generated tests share. A new kind of call goes here, and
// they all start to make it. Each test has its own checks, says which breaks a `Pick` can name and
// how long a `Wait` can be, and lets the time pass in its own way.
import ./clock { closing_time }
import ./evening { Command, Evening }
import ./segments { Segment }

// A toggle makes whichever of its button's two calls is showing. `call` makes any call at all, even
// one that isn't allowed. `overtime` and `stand_by` have their own cases so as to come up often.
pub type Step<Pick, Wait> =
  | call(Command)
  | overtime
  | stand_by
  | toggle_news
  | toggle_standing
  | toggle_break(Pick)
  | toggle_time(Pick)
  | restore_all
  | wait(Wait)
  | next_break

// A step makes no call if it only waits, or if its pick finds no break.
pub fn Step.calls(self, evening: Evening, picked: fn(Pick) -> Segment?) -> List<Command> {
  match self {
    :call(command) => [command]
    :overtime => [:force_overtime]
    :stand_by => [:stand_by]
    :toggle_news => [if evening.is_in_news() { :end_news } else { :cut_to_news }]
    :toggle_standing => [if evening.is_standing_by() { :stand_down } else { :stand_by }]
    :toggle_break(pick) => {
      chosen = picked(pick) else return []
      [if chosen.timing.is_canceled { :restore_break(chosen.id) } else { :cancel_break(chosen.id) }]
    }
    :toggle_time(pick) => {
      chosen = picked(pick) else return []
      [if chosen.has_extra_time() { :drop_time(chosen.id) } else { :add_time(chosen.id) }]
    }
    :restore_all =>
      breaks_ahead(evening).filter(it => it.timing.is_canceled).map(it => :restore_break(it.id))
    :wait(_) | :next_break => []
  }
}

// The break that's on, and all that are to come.
pub fn breaks_ahead(evening: Evening) -> List<Segment> {
  evening.rundown.breaks().filter(it => it.end() > evening.now)
}

// The first `near` picks name the nearest breaks. The rest count back from the last that starts by
// about 10:00.
pub fn near_or_late(evening: Evening, pick: Int, near: Int) -> Segment? {
  ahead = breaks_ahead(evening).filter(it => it.start < closing_time + 300)
  ahead.get(if pick < near { pick } else { ahead.size - 1 - (pick - near) })
}
