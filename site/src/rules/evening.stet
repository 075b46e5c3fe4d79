// One evening on the air. The game and the coordinator both change the rundown, and every change
// goes through `report`, which refills the breaks to match.
import ./clock { Span, closing_time, minute, minutes_and_seconds, short_time }
import ./game { Game, Whistle }
import ./moves { Move }
import ./rundown { Rundown }
import ./sales
import ./schedule
import ./segments { Part }
import ./traffic { Traffic }

pub const bulletin_length = 10 * minute

// Play isn't stopped this close to a break, which also keeps two breaks from touching.
const least_play = 20

pub type Command =
  | force_overtime
  | cancel_break(id: Int)
  | restore_break(id: Int)
  | cut_to_news
  | end_news

pub type Source = game | coordinator

// Something that changed the log, and the spots that it moved.
pub data Entry { time: Int, source: Source, headline: Text, moves: List<Move> }

pub type Evening {
  pub readonly seed: Int,
  pub readonly now: Int = 0,
  pub readonly game: Game,
  pub readonly rundown: Rundown,
  pub readonly traffic: Traffic,
  pub readonly entries: List<Entry> = [],
  early_restart: Int? = none,
}

pub fn Evening.new(seed: Int) -> Evening {
  rundown = Rundown.as_printed()
  slots = rundown.slots_after(0)
  Evening { seed, game: Game(seed), rundown, traffic: Traffic(sales.sell(slots, seed), slots) }
}

pub fn Evening.is_over(self) -> Bool { @now >= closing_time }

pub fn Evening.is_in_news(self) -> Bool { @rundown.bulletin_at(@now) is not none }

// This stops at closing time.
pub fn Evening.advance(edit self, seconds: Int) {
  for _ in 0..min(seconds, closing_time - @now) { @run_one_second() }
}

pub fn Evening.advance_to_next_break(edit self) {
  @advance(1)
  while not @is_over() and @traffic.on_air?.seconds != 0 { @run_one_second() }
}

// The game settles what comes next before the clock moves on, so that a break which is due then
// can still be refilled.
fn Evening.run_one_second(edit self) {
  @traffic.run_one_second()
  if @rundown.at(@now).kind is :play(_) and @game.play_one_second() is some(whistle) {
    @hear(whistle)
  }

  @let_officials_time_break()
  @now += 1
  if @early_restart == @now { @restart_play_early() }
  @rundown.note_missed_break(@now)
  @traffic.roll(@now)
}

fn Evening.hear(edit self, whistle: Whistle) {
  match whistle {
    :stoppage(why, length) => @stop_play(why.title, Part { kind: :stoppage(why), length })
    :timeout(team, length) => {
      name = "{team.nickname} timeout"
      @stop_play("{name}, an extra break", schedule.commercials(name, length))
    }
    :tied => {
      period = @game.next_overtime()
      if not @rundown.segments.any(it => it.kind == :play(period)) { @rundown.add_overtime(period) }
      @report(:game, "Tied at {@game.home_score}. We're going to overtime")
    }
    :final => {
      winner = @game.leader()
      @report(:game, "{winner.nickname} win, {@game.score(winner)}–{@game.score(winner.other())}")
    }
  }
}

fn Evening.stop_play(edit self, reason: Str, part: Part) {
  play = @rundown.at(@now)
  if not (play.start + least_play <= @now < play.end() - least_play) { return }
  @rundown.interrupt(@now + 1, part)
  @report(:game, "{reason} (+{minutes_and_seconds(part.length)})")
}

// The officials control each break that leads back into play.
fn Evening.let_officials_time_break(edit self) {
  next = copy @rundown.at(@now + 1)
  if next.start <= @now or not next.is_break() { return }
  if @rundown.at(next.end()).kind is not :play(_) { return }
  call = @game.call_break(next.length)
  if call.seconds_early > 0 {
    @early_restart = next.start + call.length - call.seconds_early
  }

  if call.length == next.length { return }
  @rundown.resize(next.id, call.length)
  verb = if call.length < next.length { "trim" } else { "stretch" }
  @report(:game, "Officials {verb} the break to {minutes_and_seconds(call.length)}")
}

fn Evening.restart_play_early(edit self) {
  seconds_early = @rundown.at(@now).end() - @now
  @end_break_now()
  @report(:game, "Play restarts {seconds_early} seconds early")
}

fn Evening.end_break_now(edit self) {
  current = @rundown.at(@now)
  @rundown.resize(current.id, @now - current.start)
  @early_restart = none
}

fn Evening.is_on_air(self, break_id: Int) -> Bool { @traffic.on_air?.plan.slot.id == break_id }

pub fn Evening.allows(self, command: Command) -> Bool {
  if @is_over() { return false }
  match command {
    :force_overtime => not @game.is_over and not @game.is_overtime_coming()
    :cancel_break(id) => @is_on_air(id) or @traffic.planned.any(plan => plan.slot.id == id)
    :restore_break(id) =>
      @rundown.segments.any(it => it.id == id and it.is_canceled and it.start > @now)
    :cut_to_news => not @is_in_news()
    :end_news => @is_in_news()
  }
}

// A command that isn't allowed, such as one that comes too late, does nothing.
pub fn Evening.obey(edit self, command: Command) {
  if not @allows(command) { return }
  headline = @change_rundown(command)
  @report(:coordinator, headline)
}

// Returns a headline for what it did.
fn Evening.change_rundown(edit self, command: Command) -> Text {
  match command {
    :force_overtime => {
      @game.force_tie()
      @rundown.add_overtime(@game.next_overtime())
      "You forced overtime"
    }
    :cancel_break(id) if @is_on_air(id) => {
      @end_break_now()
      "You canceled the break on the air"
    }
    :cancel_break(id) => {
      @rundown.set_canceled(id, true)
      "You canceled the {short_time(@rundown.segment(id).start)} break"
    }
    :restore_break(id) => {
      @rundown.set_canceled(id, false)
      "You restored the {short_time(@rundown.segment(id).start)} break"
    }
    :cut_to_news => {
      @rundown.add_bulletin(Span { start: @now, end: min(@now + bulletin_length, closing_time) })
      "You cut away for news"
    }
    :end_news => {
      @rundown.end_bulletin(@now)
      "You came back from the news"
    }
  }
}

fn Evening.report(edit self, source: Source, headline: Str) {
  before = copy @traffic
  if @is_in_news() or not @is_on_air(@rundown.at(@now).id) { @traffic.leave_break() }
  @traffic.refill(@rundown.slots_after(@now))
  moved = moves.between(before, @traffic, @rundown)
  @entries.push(Entry { time: @now, source, headline, moves: moved })
}
