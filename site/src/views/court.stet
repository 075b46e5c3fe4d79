// The game as the overhead camera sees it. Only the score and the clock come from the simulation,
// and the players just follow the ball.
import random
import ../rules/clock { minutes_and_seconds }
import ../rules/game { Game, Team }
import ../rules/segments { period_name }

// Places are measured from center court, for a team that's attacking to the right.
const formation = [(48, 0), (72, -42), (72, 42), (118, -46), (108, 24)]
const hoop_x = 128

pub view Court(game: Game, caption: Text?) {
  <svg viewBox="-160 -82 320 180" aria-hidden="true">
    <rect class="floor" x="-142" y="-70" width="284" height="140"/>
    for y in 1..14 { <path class="plank" d="M -142 {y * 10 - 70} h 284"/> }
    <CourtEnd/>
    <g transform="scale(-1 1)"><CourtEnd/></g>
    <path class="line" d="M 0 -70 V 70"/>
    <circle class="paint" r="18"/>
    <text class="crest" y="7">"H"</text>
    for team in Team.all {
      for number in 0..formation.size {
        (x, y) = player_place(game, team, number)
        <circle class="player team-{team.name}" r="5.5" style.translate="{x}px {y}px"/>
      }
    }
    (ball_x, ball_y) = ball_place(game)
    <circle class="ball" r="3" style.translate="{ball_x}px {ball_y}px"/>
    if game.last_basket is some(basket) and game.seconds_played - basket.second < 30 {
      <text class="points" key={basket.second} x={hoop_x * direction(basket.team)} y="-10">
        "+{basket.points}"
      </text>
    }
  </svg>
  if caption is some(words) { <p class="caption">{words}</p> }
  <p id="score">
    for team in [Team.away, Team.home] {
      <span class="team-{team.name}">"{team.nickname} " <b>"{game.score(team)}"</b></span>
    }
    <span>"{period_name(game.period)} " <b>{minutes_and_seconds(game.clock())}</b></span>
  </p>
}

view CourtEnd() {
  <rect class="paint" x="88" y="-20" width="54" height="40"/>
  <path
    class="line"
    d="M 88 -18 a 18 18 0 0 0 0 36 M 142 -61 h -18 a 61 61 0 0 0 0 122 h 18 M 133 -9 v 18"
  />
  <circle class="hoop" cx={hoop_x} r="4"/>
}

fn direction(team: Team) -> Int {
  if team is :home { 1 } else { -1 }
}

// A defender stands between their player and the hoop.
fn player_place(game: Game, team: Team, number: Int) -> (Int, Int) {
  var rng = random.stream(game.possessions, number)
  var x = formation[number].0 + rng.between(-14, 14)
  var y = formation[number].1 + rng.between(-14, 14)
  if team != game.offense { (x, y) = (x + (hoop_x - x) / 4, y * 3 / 4) }
  (x * direction(game.offense), y)
}

fn ball_place(game: Game) -> (Int, Int) {
  if game.seconds_to_shot < 12 { return (hoop_x * direction(game.offense), 0) }
  (x, y) = player_place(game, game.offense, game.possessions % formation.size)
  (x + 5, y + 4)
}
