import icons { Icon }
import ../rules/clock { exact_time, minutes_and_seconds }
import ../studio { Speed }

pub view Masthead() {
  live overrun = studio.evening.rundown.overrun()

  <header>
    <hgroup>
      <h1>"Commercial Breaks " <em>"Running Late"</em></h1>
      <p>"Channel 47 traffic desk · Foxes at Herons"</p>
      <p id="keeping" role="status">
        if studio.is_save_refused { "This browser won't save, so the evening isn't being kept." }
      </p>
    </hgroup>
    <div class="clocks">
      <p id="clock">{exact_time(studio.evening.now)}</p>
      <p id="overrun" class.late={@overrun > 0}>{punctuality(@overrun)}</p>
    </div>
    if not studio.evening.is_over() { <Transport/> }
  </header>
}

fn punctuality(overrun: Int) -> Text {
  if overrun == 0 { return "On time" }
  "{minutes_and_seconds(overrun.abs())} {if overrun > 0 { "late" } else { "early" }}"
}

view Transport() {
  <div class="transport">
    <button class="primary" on.click={studio.play_or_pause()}>
      if studio.is_playing {
        <Icon name={icons.pause}/> "Pause"
      } else {
        <Icon name={icons.play}/>
        if studio.evening.now == 0 { "Go on air" } else { "Resume" }
      }
    </button>
    <div class="segmented" role="group" aria-label="Speed">
      for speed in Speed.all {
        <button aria-pressed={speed == studio.speed} on.click={studio.set_speed(speed)}>
          {speed.label}
        </button>
      }
    </div>
    <button class="ghost" on.click={studio.skip_to_next_break()}>
      <Icon name={icons.step_forward}/> "Next break"
    </button>
    <button class="ghost" on.click={studio.skip_to_end()}>
      <Icon name={icons.skip_forward}/> "Skip to 10:00"
    </button>
  </div>
}
