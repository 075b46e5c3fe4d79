// The page's state: the evening, and the clock that runs it.
import ./rules/accounts { Accounts }
import ./rules/clock { closing_time }
import ./rules/evening { Command, Evening }
import ./rules/spots { Spot }

const first_game = 6
const tick = 100ms

// Breaks play this many times slower than the rest, so that there's time to watch them.
const break_slowdown = 3

pub table Speed | label: Str | seconds_a_tick: Int {
  slow          | "Slow"     | 3
  normal        | "Normal"   | 6
  fast          | "Fast"     | 24
}

pub var evening = Evening(first_game)
pub var speed = Speed.normal
pub var inspected: Spot? = none
var wants_to_play = false

// The clock waits while someone is reading about a spot.
pub live is_playing = @wants_to_play and @inspected is none and not @evening.is_over()
pub live accounts = Accounts.of(@evening.traffic)

pub live cancel_command = @evening.traffic.nearest_slot().map(slot => Command.cancel_break(slot.id))
pub live news_command = if @evening.is_in_news() { Command.end_news } else { Command.cut_to_news }

task run_clock {
  run while @is_playing

  loop {
    await sleep(tick)
    var budget = @speed.seconds_a_tick
    while budget > 0 {
      budget -= if @evening.traffic.on_air is none { 1 } else { break_slowdown }
      @evening.advance(1)
    }
  }
}

pub fn play_or_pause() { @wants_to_play = not @wants_to_play }

pub fn set_speed(chosen: Speed) { @speed = chosen }

pub fn skip_to_next_break() { @evening.advance_to_next_break() }

pub fn skip_to_end() { @evening.advance(closing_time) }

pub fn give(command: Command) { @evening.obey(command) }

pub fn inspect(spot: Spot?) { @inspected = spot }

pub fn start_over(seed: Int) {
  @evening = Evening(seed)
  @wants_to_play = false
}
