// What has become of one spot.
import ./breaks { Obstacle }
import ./clock { exact_time, short_time }
import ./evening { Evening }
import ./reasons { Move }
import ./spots { Spot, dollars }

pub data Step { time: Int, headline: Text, move: Move }

pub fn steps(evening: Evening, spot: Spot) -> List<Step> {
  evening.entries.filter_map(entry => {
    move = try entry.moves.first_where(it => it.spot == spot)
    Step { time: entry.time, headline: entry.headline, move }
  })
}

pub fn standing(evening: Evening, spot: Spot) -> Text {
  aired = evening.traffic.airings().first_where(it => it.spot() == spot and it.is_complete())
  if aired is some(airing) {
    return "Aired in full at {exact_time(airing.cue.start)}, and billed {dollars(airing.charge())}."
  }

  if evening.traffic.slot_of(spot) is some(slot) { return "In the {short_time(slot.start)} break." }
  if evening.is_over() {
    return "Never aired in full. It isn't billed, and an airing is owed."
  }

  why_no_room(evening.traffic.planned.filter_map(plan => plan.obstacle(spot)))
}

fn why_no_room(obstacles: [Obstacle]) -> Text {
  if obstacles.is_empty() { return "No breaks are left tonight." }
  var reasons = List<Text>()
  for obstacle in Obstacle.all {
    count = obstacles.count(it => it == obstacle)
    if count > 0 { reasons.push(describe(obstacle, count)) }
  }

  "No break to come can take it: {reasons.join(", ")}."
}

fn describe(obstacle: Obstacle, count: Int) -> Text {
  match obstacle {
    :outside_hours => "{count.with_noun("is", "are")} outside its hours"
    :rival => "{count.with_noun("has", "have")} a spot from its trade"
    :full => "{count.with_noun("is", "are")} too full"
  }
}

expect why_no_room([]) == "No breaks are left tonight."

expect why_no_room([:full, :rival, :full])
  == "No break to come can take it: 1 has a spot from its trade, 2 are too full."
