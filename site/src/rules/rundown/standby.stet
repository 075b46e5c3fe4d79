// Fitting a standby break into a stoppage.
part of rundown

// A standby break starts this long after it's called, and ends at least this long before play.
const standby_notice = 10
const standby_margin = 10

const shortest_standby = 60
const longest_standby = 120
const standby_step = 15

// The length of the standby break that could be called at `now`, if there's a place for one.
pub fn Rundown.room_for_standby(self, now: Int) -> Int? {
  require now >= 0
  spec on = @segment_at(now)
  spec limit = min(on.start + on.airtime() - 10, closing_time) - (now + 10)
  claim (result is not none)
    == (on.kind is :stoppage(_) and on.standby is none and not @has_news_at(now) and limit >= 60)
  claim (result is not none) == @could_take_standby(now)
  claim if result is some(length) {
    length % 15 == 0 and 60 <= length <= min(limit, 120) and min(limit, 120) < length + 15
  }

  stoppage = @segment_at(now)
  if stoppage.kind is not :stoppage(_) or stoppage.standby is not none { return none }
  if @bulletin_at(now) is not none { return none }
  room = min(stoppage.end() - standby_margin, closing_time) - (now + standby_notice)
  if room < shortest_standby { return none }
  min(room, longest_standby) / standby_step * standby_step
}

pub fn Rundown.add_standby(edit self, now: Int, length: Int) {
  proved require now >= 0 and @room_for_standby(now) == length
  claim @bulletins == old @bulletins and @is_timed_as(old self)
  claim every i, was in old @segments {
    if was.start <= now < was.start + was.airtime() {
      was.standby is none
        and @segments[i].standby
          == Standby { offset: now + 10 - was.start, timing: Timing { length, allotted: length } }
    } else {
      @segments[i].standby == was.standby
    }
  }

  edit stoppage = @segments[@index_at(now)]
  stoppage.standby = Standby {
    offset: now + standby_notice - stoppage.start,
    timing: Timing(length),
  }
}
