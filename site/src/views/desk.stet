// The coordinator's four buttons.
import icons { Icon }
import ../rules/clock { minute, minutes_and_seconds, short_time }
import ../rules/evening { Command, Evening, bulletin_length }
import ../rules/schedule
import ../rules/segments { period_name }
import ../studio

pub view Desk() {
  <div class="desk" role="group" aria-label="Your desk">
    <Key
      id="overtime"
      label="Force overtime"
      icon={icons.timer}
      command={:force_overtime}
      hint={overtime_hint(studio.evening)}
    />
    <Key
      id="cancel"
      label="Cancel break"
      icon={icons.scissors}
      command={studio.cancel_command}
      hint={cancel_hint(studio.evening)}
    />
    <Key
      id="news"
      label={if studio.evening.is_in_news() { "End the news" } else { "Cut to news" }}
      icon={icons.siren}
      command={studio.news_command}
      hint={news_hint(studio.evening)}
    />
    <Key
      id="standby"
      label={if studio.evening.is_standing_by() { "Stand down" } else { "Stand by" }}
      icon={icons.hand}
      command={studio.standby_command}
      hint={standby_hint(studio.evening)}
    />
  </div>
}

view Key(id: Literal, label: Str, hint: Str, icon: icons.Drawing, command: Command?) {
  <button
    id={id}
    class="plain"
    aria-label={label}
    aria-describedby="hint-{id}"
    disabled={not (command is some(it) and studio.evening.allows(it))}
    on.click={if command is some(it) { studio.give(it) }}
  >
    <Icon name={icon}/>
    <b>{label}</b>
    <small id="hint-{id}">{hint}</small>
  </button>
}

fn overtime_hint(evening: Evening) -> Text {
  period = evening.game.next_overtime()
  if evening.game.is_over { return "The game is over" }
  if evening.game.is_overtime_coming() { return "{period_name(period)} is coming" }
  "Adds {minutes_and_seconds(schedule.overtime(period).sum(part => part.length))}"
}

fn cancel_hint(evening: Evening) -> Text {
  slot = evening.traffic.nearest_slot() else return "None left"
  if slot.start <= evening.now { "The one on air" } else { "Next, at {short_time(slot.start)}" }
}

fn news_hint(evening: Evening) -> Text {
  match evening.rundown.bulletin_at(evening.now) {
    some(bulletin) => "Runs until {short_time(bulletin.end)}"
    none => "Up to {bulletin_length / minute} minutes"
  }
}

fn standby_hint(evening: Evening) -> Text {
  if evening.game.is_over { return "The game is over" }
  if evening.standbys_left() == 0 { return "None left tonight" }
  "{evening.standbys_left().with_noun("break", "breaks")} left"
}
