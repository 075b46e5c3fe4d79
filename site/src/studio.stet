// The page's state: the evening, the clock that runs it, and the copy that the browser keeps.
import ./rules/accounts { Accounts }
import ./rules/clock { closing_time }
import ./rules/diary { Diary }
import ./rules/evening { Command, Evening }
import ./rules/spots { Spot }

const first_game = 6
const storage_key = "evening"
const tick = 100ms

// Breaks play this many times slower than the rest, so that there's time to watch them.
const break_slowdown = 3

pub table Speed | label: Str | seconds_a_tick: Int {
  slow          | "Slow"     | 3
  normal        | "Normal"   | 6
  fast          | "Fast"     | 24
}

pub var evening = kept_evening() else Evening(first_game)
pub var speed = Speed.normal
pub var inspected: Spot? = none
pub var is_save_refused = false
var wants_to_play = false

// The evening as this tab opened it or last tried to save it. No change may go without a save.
var last_diary = Diary.of(@evening)
tested claim @last_diary == Diary.of(@evening)

// The clock waits while someone is reading about a spot.
pub live is_playing = @wants_to_play and @inspected is none and not @evening.is_over()
pub live accounts = Accounts.of(@evening.traffic)

pub live cancel_command = @evening.traffic.nearest_slot().map(slot => Command.cancel_break(slot.id))
pub live news_command = if @evening.is_in_news() { Command.end_news } else { Command.cut_to_news }

pub live standby_command = if @evening.is_standing_by() {
  Command.stand_down
} else {
  Command.stand_by
}

task run_clock {
  run while @is_playing

  loop {
    await sleep(tick)
    var budget = @speed.seconds_a_tick
    while budget > 0 {
      budget -= if @evening.traffic.on_air is none { 1 } else { break_slowdown }
      @evening.advance(1)
    }

    keep_evening()
  }
}

// This is read just once, as the page opens, so another tab's saves never reach this one.
fn kept_evening() -> Evening? { diary.replay(try Storage.get(:local, storage_key)) }

// A tab whose evening hasn't changed leaves what's kept alone, since that may be another tab's.
fn keep_evening() {
  latest = Diary.of(@evening)
  if latest == @last_diary { return }
  @is_save_refused = not Storage.set(:local, storage_key, latest.encode())
  @last_diary = latest
}

pub fn play_or_pause() { @wants_to_play = not @wants_to_play }

pub fn set_speed(chosen: Speed) { @speed = chosen }

pub fn skip_to_next_break() {
  @evening.advance_to_next_break()
  keep_evening()
}

pub fn skip_to_end() {
  @evening.advance(closing_time)
  keep_evening()
}

pub fn give(command: Command) {
  @evening.obey(command)
  keep_evening()
}

pub fn inspect(spot: Spot?) { @inspected = spot }

pub fn start_over(seed: Int) {
  @evening = Evening(seed)
  @wants_to_play = false
  keep_evening()
}
