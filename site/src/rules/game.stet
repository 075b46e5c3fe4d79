// A simulated basketball game. It's kept close, which makes good television, and means that one
// shot can always tie it when overtime is forced.
import random { Rng }
import ./schedule { period_length, seconds_per_game_second }
import ./segments { Stoppage, quarters }

pub table Team | nickname: Str {
  home         | "Herons"
  away         | "Foxes"
}

pub fn Team.other(self) -> Team {
  if self is :home { :away } else { :home }
}

// Something in the game that changes the rundown.
pub type Whistle = stoppage(Stoppage, length: Int) | timeout(Team, length: Int) | tied | final

pub data Basket { team: Team, points: Int, second: Int }

pub type Game {
  seed: Int,
  rng: Rng,
  pub readonly home_score: Int = 0,
  pub readonly away_score: Int = 0,
  pub readonly period: Int = 1,
  pub readonly seconds_left: Int = period_length(1),
  pub readonly seconds_played: Int = 0,
  pub readonly offense: Team = :home,
  pub readonly possessions: Int = 0,
  pub readonly seconds_to_shot: Int = 30,
  pub readonly last_basket: Basket? = none,
  pub readonly must_tie: Bool = false,
  pub readonly is_over: Bool = false,
}

pub fn Game.new(seed: Int) -> Game { Game { seed, rng: random.stream(seed, 0) } }

pub fn Game.score(self, team: Team) -> Int {
  if team is :home { @home_score } else { @away_score }
}

fn Game.lead(self, team: Team) -> Int { @score(team) - @score(team.other()) }

pub fn Game.leader(self) -> Team {
  if @lead(:home) >= 0 { :home } else { :away }
}

// The seconds that the arena's clock shows.
pub fn Game.clock(self) -> Int { @seconds_left.ceil_div(seconds_per_game_second) }

pub fn Game.next_overtime(self) -> Int { max(@period, quarters) + 1 }

// Only one overtime can be on its way at a time.
pub fn Game.is_overtime_coming(self) -> Bool {
  @must_tie or (@period >= quarters and @seconds_left == 0 and not @is_over)
}

// Has the last period end in a tie.
pub fn Game.force_tie(edit self) { @must_tie = true }

pub fn Game.play_one_second(edit self) -> Whistle? {
  require not @is_over

  if @seconds_left == 0 {
    @period += 1
    @seconds_left = period_length(@period)
  }

  @seconds_left -= 1
  @seconds_played += 1
  if @seconds_left == 0 { return @sound_buzzer() }
  @seconds_to_shot -= 1
  if @seconds_to_shot > 0 { return none }
  @end_possession()
}

fn Game.sound_buzzer(edit self) -> Whistle? {
  if @period < quarters { return none }
  if @must_tie { @add_points(@leader().other(), @lead(@leader())) }
  @must_tie = false
  @is_over = @home_score != @away_score
  if @is_over { :final } else { :tied }
}

fn Game.add_points(edit self, team: Team, points: Int) {
  if points == 0 { return }
  if team is :home { @home_score += points } else { @away_score += points }
  @last_basket = Basket { team, points, second: @seconds_played }
}

fn Game.end_possession(edit self) -> Whistle? {
  points = @shoot()
  @add_points(@offense, points)
  @offense = @offense.other()
  @possessions += 1
  @seconds_to_shot = @rng.between(24, 44)
  if points > 0 and @rng.chance(0.06) { return :timeout(@offense, @rng.between(45, 80)) }
  if points == 0 and @rng.chance(0.13) {
    stoppage = Stoppage.all[@rng.below(Stoppage.all.size)]
    return :stoppage(stoppage, @rng.between(stoppage.shortest, stoppage.longest))
  }

  none
}

// The widest lead narrows to three points by the final buzzer.
fn Game.widest_lead(self) -> Int {
  quarters_to_come = max(quarters - @period, 0)
  3 + max(@seconds_left + quarters_to_come * period_length(1) - 100, 0) / 100
}

fn Game.shoot(edit self) -> Int {
  luck = @rng.below(100)
  points = if luck < 13 { 3 } else if luck < 48 { 2 } else { 0 }
  if @lead(@offense) < -@widest_lead() { return 3 }
  if @lead(@offense) + points > @widest_lead() { 0 } else { points }
}

// The officials give a break its real `length` only as it begins. Even then, they may restart play
// `seconds_early`, with no warning.
pub data BreakCall { length: Int, seconds_early: Int = 0 }

// This has its own random numbers, so that canceling a break doesn't change the rest of the game.
pub fn Game.call_break(self, expected: Int) -> BreakCall {
  var rng = random.stream(@seed, 1 + @seconds_played)
  change = rng.between(expected / 6, expected * 2 / 5)
  match rng.below(100) {
    0..=19 => BreakCall { length: expected - change }
    20..=34 => BreakCall { length: expected + change }
    35..=54 => BreakCall { length: expected, seconds_early: change }
    else => BreakCall { length: expected }
  }
}
