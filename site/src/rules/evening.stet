// One evening on the air. The game and the coordinator both change the rundown, and every change
// goes through `put_into_effect`, which refills the breaks to match.
import json { Json }
import ./breaks { Break, Slot, are_in_order }
import ./clock { Span, closing_time, minute, minutes_and_seconds, short_time }
import ./game { Game, Whistle }
import ./moves
import ./reasons { Move }
import ./rundown { Change, Rundown, change_is_ahead, extra_time }
import ./sales
import ./schedule
import ./segments { Part, Segment }
import ./traffic { Traffic }

pub const bulletin_length = 10 * minute

const standbys_an_evening = 3

// Play isn't stopped this close to a break, which also keeps two breaks from touching.
const least_play = 20

pub type Command =
  | force_overtime
  | cancel_break(id: Int)
  | restore_break(id: Int)
  | cut_to_news
  | end_news
  | stand_by
  | stand_down
  | add_time(id: Int)
  | drop_time(id: Int)

pub Command is Json

// A standby break is the coordinator's doing, but it follows from standing by and isn't a command.
pub type Source = game | coordinator(Command) | standby

// Something that changed the log, and the spots that it moved.
pub data Entry { time: Int, source: Source, headline: Text, moves: List<Move> }

pub type Evening {
  pub readonly seed: Int,
  pub readonly now: Int = 0,
  pub readonly game: Game,
  pub readonly rundown: Rundown,
  pub readonly traffic: Traffic,
  pub readonly entries: List<Entry> = [],
  early_restart: Int? = none,
  wants_standby: Bool = false,
}
  claim 0 <= @now <= closing_time
  // News is never scheduled, so the clock can't run into any in the middle of a break.
  claim every bulletin in @rundown.bulletins { bulletin.start <= @now }
  // The breaks to come are just those that the rundown can still air, at the times that it gives.
  claim every plan in @traffic.planned { @now < plan.slot.start and @rundown.offers(plan.slot) }
  claim every slot: Slot {
    if @now < slot.start and @rundown.offers(slot) { @traffic.slots().has(slot) }
  }
  claim are_in_order(@traffic.slots())
  // A bumped spot never waits while a break to come could take it in place of promos.
  claim @traffic.leaves_none_out()
  // A break that's on the air is exactly as far in as its planned start says, and the channel is
  // still with it.
  claim if @traffic.on_air is some(playout) {
    playout.plan.slot.start + playout.seconds == @now and playout.seconds < playout.plan.slot.length
  }
  claim if @traffic.on_air is some(playout) {
    @rundown.offers(playout.plan.slot) and not @rundown.has_news_at(@now)
  }
  // A break that has ended is never credited with a second that the clock hasn't reached.
  claim every playout in @traffic.aired { playout.plan.slot.start + playout.seconds <= @now }
  // No more than three standby breaks go on the air, and no two of those in the same stoppage,
  // whose id they'd share.
  claim @traffic.standbys().size <= 3 and @traffic.standbys().all_distinct(slot => slot.id)
  claim accounts_for_standbys(@rundown, @traffic.standbys(), @now)
  // Nothing is ever taken out of the list of changes, even when a call is taken back.
  claim every method { (old @entries).is_prefix_of(@entries) }

// Only the stoppage that's on can have a standby break to come, and only while there's one left.
// Those that have `started` are still in the rundown, where they were.
spec fn accounts_for_standbys(rundown: Rundown, started: [Slot], now: Int) -> Bool {
  rundown.has_no_standby_after(now)
    and (started.size < 3 or not rundown.has_standby_to_come(now))
    and every slot in started {
      slot.start <= now and rundown.has_standby_at(slot.id, slot.start)
    }
}

pub fn Evening.new(seed: Int) -> Evening {
  claim not result.is_standby_due()

  rundown = Rundown.as_printed()
  slots = rundown.slots_after(0)
  Evening { seed, game: Game(seed), rundown, traffic: Traffic(sales.sell(slots, seed), slots) }
}

pub fn Evening.is_over(self) -> Bool { @now >= closing_time }

pub fn Evening.is_in_news(self) -> Bool { @rundown.bulletin_at(@now) is not none }

pub fn Evening.standbys_left(self) -> Int { standbys_an_evening - @traffic.standbys_started() }

fn Evening.can_stand_by(self) -> Bool { not @game.is_over and @standbys_left() > 0 }

pub fn Evening.is_standing_by(self) -> Bool { @wants_standby and @can_stand_by() }

// This is never so between one call or second and the next, since the break is taken at once.
pub spec fn Evening.is_standby_due(self) -> Bool {
  @is_standing_by() and @rundown.could_take_standby(@now)
}

// Whether the lull goes on, unless the game added an entry or a break has started. If nothing
// at all was added, the log is as before too.
spec fn Evening.keeps_lull_if_quiet(self, before: Evening) -> Bool {
  entries = @entries.size - before.entries.size
  started = @traffic.started() - before.traffic.started()
  from_game = @entries_from_game() - before.entries_from_game()
  0 <= from_game <= entries
    and started >= 0
    and (from_game + started > 0 or @traffic.remembers(before.traffic))
    and (entries + started > 0 or @traffic.planned == before.traffic.planned)
}

spec fn Evening.entries_from_game(self) -> Int { @entries.count(entry => entry.source is :game) }

// This stops at closing time.
pub fn Evening.advance(edit self, seconds: Int) {
  claim if seconds >= 0 { @now == min(old @now + seconds, closing_time) }
  claim old @is_standby_due() or not @is_standby_due()
  claim @keeps_lull_if_quiet(old self)

  for _ in 0..min(seconds, closing_time - @now) { @run_one_second() }
}

pub fn Evening.advance_to_next_break(edit self) {
  @advance(1)
  while not @is_over() and @traffic.on_air?.seconds != 0 { @run_one_second() }
}

// The game settles what comes next before the clock moves on, so that a break which is due then
// can still be refilled.
fn Evening.run_one_second(edit self) {
  proved require @now < closing_time
  claim @now == old @now + 1 and @keeps_lull_if_quiet(old self) and not @is_standby_due()

  if @rundown.segment_at(@now).kind is :play(_) and @game.play_one_second() is some(whistle) {
    @hear(whistle)
  }

  @let_officials_time_break()
  @tick()
  if @early_restart == @now { @restart_play_early() }
  @take_standby_if_due()
}

fn Evening.take_standby_if_due(edit self) {
  claim @now == old @now and @traffic.playouts() == old @traffic.playouts()
  claim @traffic.on_air == old @traffic.on_air and @traffic.remembers(old @traffic)
  claim @rundown.is_timed_as(old @rundown) and identical(@game, old @game)
  claim @keeps_lull_if_quiet(old self)
  claim if old @is_standing_by() and old @rundown.room_for_standby(@now) is not none {
    @entries.size == old @entries.size + 1
      and @entries.last()?.source == :standby
      and not @is_standing_by()
  } else {
    identical(self, old self)
  }

  // It doesn't bring back a break that's been canceled.
  claim every was in (old @rundown).segments {
    if was.is_break() or was.standby is not none { @rundown.segments.has(was) }
  }

  if not @is_standing_by() { return }
  length = @rundown.room_for_standby(@now) else return
  @wants_standby = false
  var rundown = copy @rundown
  rundown.add_standby(@now, length)
  @put_into_effect(rundown, :standby, "You took a standby break of {minutes_and_seconds(length)}")
}

// Nothing else moves the clock.
fn Evening.tick(edit self) {
  proved require @now < closing_time
  claim @now == old @now + 1 and @keeps_lull_if_quiet(old self)

  // A break goes on the air at its planned second, just as it was planned.
  claim every plan in old @traffic.planned {
    if plan.slot.start == @now { @traffic.on_air?.plan == plan } else { @traffic.planned.has(plan) }
  }

  // The clock alone never takes a break off before its end.
  claim if old @traffic.on_air is some(was) and @now < was.plan.slot.start + was.plan.slot.length {
    @traffic.on_air?.plan == was.plan
  }

  @traffic.run_one_second()

  // Only a break that has just finished has joined those that aired.
  prove every playout in @traffic.aired { playout.plan.slot.start + playout.seconds <= @now + 1 }
  @now += 1
  @rundown.note_missed_break(@now)
  @traffic.roll(@now)
}

fn Evening.hear(edit self, whistle: Whistle) {
  proved require @rundown.has_play_at(@now)
  claim @now == old @now and @keeps_lull_if_quiet(old self)

  match whistle {
    :stoppage(why, length) => @stop_play(why.title, Part { kind: :stoppage(why), length })
    :timeout(team, length) => {
      name = "{team.nickname} timeout"
      @stop_play("{name}, an extra break", schedule.commercials(name, length))
    }
    :tied => {
      period = @game.next_overtime()
      var rundown = copy @rundown
      if not rundown.segments.any(it => it.kind == :play(period)) { rundown.add_overtime(period) }
      @put_into_effect(rundown, :game, "Tied at {@game.home_score}. We're going to overtime")
    }
    :final => {
      winner = @game.leader()
      @put_into_effect(
        copy @rundown,
        :game,
        "{winner.nickname} win, {@game.score(winner)}–{@game.score(winner.other())}",
      )
    }
  }
}

fn Evening.stop_play(edit self, reason: Str, part: Part) {
  proved require @rundown.has_play_at(@now)

  play = @rundown.segment_at(@now)
  if not (play.start + least_play <= @now < play.end() - least_play) { return }
  var rundown = copy @rundown
  rundown.interrupt(@now + 1, part)
  @put_into_effect(rundown, :game, "{reason} (+{minutes_and_seconds(part.length)})")
}

// The officials control each break that leads back into play.
fn Evening.let_officials_time_break(edit self) {
  claim @now == old @now and @keeps_lull_if_quiet(old self)

  next = copy @rundown.segment_at(@now + 1)
  if next.start <= @now or not next.is_break() { return }
  if @rundown.segment_at(next.end()).kind is not :play(_) { return }
  call = @game.call_break(next.timing.length)
  if call.seconds_early > 0 {
    @early_restart = next.start + call.length - call.seconds_early
  }

  if call.length == next.timing.length { return }
  var rundown = copy @rundown
  rundown.resize(next.id, call.length)
  verb = if call.length < next.timing.length { "trim" } else { "stretch" }
  @put_into_effect(
    rundown,
    :game,
    "Officials {verb} the break to {minutes_and_seconds(call.length)}",
  )
}

fn Evening.restart_play_early(edit self) {
  claim @traffic.on_air is none and @now == old @now
  claim @keeps_lull_if_quiet(old self)
  claim @entries.size > old @entries.size and @traffic.started() == old @traffic.started()

  seconds_early = @rundown.segment_at(@now).end() - @now
  var rundown = copy @rundown
  @end_break_now(edit rundown)
  @put_into_effect(rundown, :game, "Play restarts {seconds_early} seconds early")
}

fn Evening.end_break_now(edit self, edit rundown: Rundown) {
  rundown.cut_short(@now)
  @early_restart = none
}

fn Evening.is_on_air(self, break_id: Int) -> Bool { @traffic.on_air?.plan.slot.id == break_id }

pub fn Evening.allows(self, command: Command) -> Bool {
  if @is_over() { return false }
  match command {
    :force_overtime => not @game.is_over and not @game.is_overtime_coming()
    :cancel_break(id) => @is_on_air(id) or @break_yet_to_start(id)?.timing.is_canceled == false
    :restore_break(id) => @break_yet_to_start(id)?.timing.is_canceled == true
    :cut_to_news => not @is_in_news()
    :end_news => @is_in_news()
    :stand_by => @can_stand_by() and not @is_standing_by()
    :stand_down => @is_standing_by()
    :add_time(id) => @traffic.planned.any(plan => plan.slot.id == id and @can_lengthen(plan))
    :drop_time(id) => @rundown.segments.any(it => it.id == id and @can_shorten(it.as_logged()))
  }
}

// The break with this id, if it has yet to start. It needn't be able to air, since one that falls
// in the news or runs past 10:00 still takes its time.
fn Evening.break_yet_to_start(self, id: Int) -> Segment? {
  logged = (try @rundown.segments.first_where(it => it.id == id)).as_logged()
  if logged.is_break() and logged.start > @now { logged } else { none }
}

// A refill never takes a spot out of a standby break, so that has to stay within all their hours.
fn Evening.can_lengthen(self, plan: Break) -> Bool {
  end = plan.slot.end() + extra_time
  @rundown.has_room_for_extra_time(plan.slot.id)
    and (not plan.slot.is_standby or plan.spots.all(spot => end <= spot.hours.end))
}

// The break needn't be able to air, since its extra time may be just what keeps it from that.
fn Evening.can_shorten(self, logged: Segment) -> Bool {
  logged.has_extra_time() and not logged.timing.is_canceled and logged.start > @now
}

spec fn Evening.takes_no_time(self, command: Command) -> Bool {
  match command {
    :stand_by | :stand_down | :cut_to_news | :end_news => true
    :cancel_break(id) | :restore_break(id) | :add_time(id) | :drop_time(id) =>
      @rundown.is_standby(id)
    :force_overtime => false
  }
}

// The break that this command changes before it starts, and how.
spec fn Evening.change_made_by(self, command: Command) -> (Int, Change)? {
  match command {
    :cancel_break(id) if not @is_on_air(id) => (id, :cancel)
    :restore_break(id) => (id, :restore)
    :add_time(id) => (id, :add_time)
    :drop_time(id) => (id, :drop_time)
    else => none
  }
}

// A command that isn't allowed, such as one that comes too late, does nothing.
pub fn Evening.obey(edit self, command: Command) {
  // No command changes what has already gone out, or the bill for it.
  claim @now == old @now and @traffic.playouts() == old @traffic.playouts()

  // The channel leaves a break at once.
  claim if command is :cut_to_news { @traffic.on_air is none }
  claim if command is :cancel_break(id) {
    @traffic.on_air?.plan.slot.id != id and every plan in @traffic.planned { plan.slot.id != id }
  }

  // Nothing that can add, drop, resize or cut short a standby break moves the game or another
  // break.
  claim if old @takes_no_time(command) {
    @rundown.is_timed_as(old @rundown) and identical(@game, old @game)
  }

  // Extra time is measured from what a break was allotted, and no call changes that.
  claim @rundown.allots_as(old @rundown)

  // A change to a break that has yet to start does no more than that, and the one on the air
  // carries on.
  claim if old @allows(command)
      and not old @is_standby_due()
      and old @change_made_by(command) is some((id, change)) {
    @rundown.makes_change(old @rundown, id, change) and @traffic.on_air == old @traffic.on_air
  }

  // Unless it cuts a break short, any breaks that it brings back get the log that they had before.
  claim @traffic.on_air is none or @traffic.on_air == old @traffic.on_air
  claim if @traffic.on_air == old @traffic.on_air { @traffic.remembers(old @traffic) }

  claim old @is_standby_due() or not @is_standby_due()

  // Every call that does anything goes in the list of changes, from which it can be made again.
  // All that may follow it there is a standby break that it let in.
  spec listed = (old @entries).size
  claim if old @allows(command) {
    @entries.get(listed) is some(entry)
      and entry.time == @now
      and entry.source == :coordinator(command)
      and (@entries.size == listed + 1
        or (@entries.size == listed + 2 and @entries[listed + 1].source is :standby))
  } else {
    identical(self, old self)
  }

  if not @allows(command) { return }
  var rundown = copy @rundown
  headline = @change_rundown(edit rundown, command)
  proof {
    if @change_made_by(command) is some((id, _)) { change_is_ahead(@rundown, rundown, id, @now) }
  }

  @put_into_effect(rundown, :coordinator(command), headline)
  @take_standby_if_due()
}

// Returns a headline for what it did.
fn Evening.change_rundown(edit self, edit rundown: Rundown, command: Command) -> Text {
  proved require rundown == @rundown and @allows(command)
  claim @now == old @now and @traffic == old @traffic and @entries == old @entries
  claim every bulletin in rundown.bulletins { bulletin.start <= @now }
  claim if command is :cut_to_news and @now < closing_time { rundown.has_news_at(@now) }
  claim if command is :cancel_break(id) { rundown.is_done_with(id, @now) }
  claim rundown.keeps_standbys(@rundown) and rundown.allots_as(@rundown)
  claim if old @change_made_by(command) is some((id, change)) {
    rundown.makes_change(@rundown, id, change) and identical(self, old self)
  }

  claim if old @takes_no_time(command) {
    rundown.is_timed_as(@rundown) and identical(@game, old @game)
  }

  match command {
    :force_overtime => {
      @game.force_tie()
      rundown.add_overtime(@game.next_overtime())
      "You forced overtime"
    }
    :cancel_break(id) if @is_on_air(id) => {
      @end_break_now(edit rundown)
      "You canceled the break on the air"
    }
    :cancel_break(id) => {
      rundown.change_break(id, :cancel)
      "You canceled the {short_time(rundown.break_by_id(id).start)} break"
    }
    :restore_break(id) => {
      rundown.change_break(id, :restore)
      "You restored the {short_time(rundown.break_by_id(id).start)} break"
    }
    :cut_to_news => {
      rundown.add_bulletin(Span { start: @now, end: min(@now + bulletin_length, closing_time) })
      "You cut away for news"
    }
    :end_news => {
      rundown.end_bulletin(@now)
      "You came back from the news"
    }
    :stand_by => {
      @wants_standby = true
      "You stood by for a stoppage"
    }
    :stand_down => {
      @wants_standby = false
      "You stood down"
    }
    :add_time(id) => {
      rundown.change_break(id, :add_time)
      "You added {extra_time} seconds to the {short_time(rundown.break_by_id(id).start)} break"
    }
    :drop_time(id) => {
      rundown.change_break(id, :drop_time)
      "You took {extra_time} seconds off the {short_time(rundown.break_by_id(id).start)} break"
    }
  }
}

// Makes this the rundown, brings the log into line with it, and adds that to the list of changes.
fn Evening.put_into_effect(edit self, take rundown: Rundown, source: Source, headline: Str) {
  proved require every bulletin in rundown.bulletins { bulletin.start <= @now }
  proved require accounts_for_standbys(rundown, @traffic.standbys(), @now)
  claim @rundown == old rundown
    and identical(@game, old @game)
    and @wants_standby == old @wants_standby
  claim @entries.size == old @entries.size + 1 and @traffic.started() == old @traffic.started()
  claim @entries.last() is some(entry) and entry.time == @now and entry.source == source
  claim @entries_from_game() == old @entries_from_game() + Int(source is :game)
  claim @now == old @now and @traffic.playouts() == old @traffic.playouts()

  // A break stays on the air unless the change took the channel away from it.
  claim if old @traffic.on_air is some(playout)
      and @rundown.offers(playout.plan.slot)
      and not @rundown.has_news_at(@now) {
    @traffic.on_air == playout
  }

  claim @traffic.on_air is none or @traffic.on_air == old @traffic.on_air
  claim if source is not :game and @traffic.on_air == old @traffic.on_air {
    @traffic.remembers(old @traffic)
  }

  before = @traffic.snapshot()
  @rundown = rundown
  is_cut_short = before.on_air is some(playout) and not @rundown.is_showing(playout.plan.slot, @now)
  if is_cut_short { @traffic.leave_break() }
  slots = @rundown.slots_after(@now)
  var is_put_back = false
  if source is :game or is_cut_short {
    @traffic.forget_and_refill(slots)
  } else {
    is_put_back = @traffic.put_back_or_refill(slots, @rundown.game_end())
  }

  moved = moves.between(before, @traffic, @rundown, is_put_back: is_put_back)
  if not is_put_back { @traffic.note_losses(moved) }
  @entries.push(Entry { time: @now, source, headline, moves: moved })
}
