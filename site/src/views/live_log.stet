import ../rules/breaks { Break }
import ../rules/clock { exact_time, minutes_and_seconds, short_time }
import ../rules/evening { Command }
import ../rules/log_rows { LogRow, log_rows }
import ../rules/playout { Playout }
import ../rules/rundown { extra_time }
import ../rules/segments { Loss }
import ../rules/spots { dollars }
import ../studio
import ./break_strip { BreakStrip }

pub view LiveLog() {
  <section class="panel log">
    <header>
      <h2>"Tonight's log"</h2>
      <p class="legend">
        <span><i class="rivals trade-cars"></i>"Rivals share a color"</span>
        <span><i class="moved trade-cars"></i>"Replacement airing"</span>
        <span><i class="filler"></i>"Promo"</span>
      </p>
    </header>
    <ol class="scrolls" tabindex="0" aria-label="Breaks">
      for row in log_rows(studio.evening) { <Row row={row}/> }
    </ol>
  </section>
}

view Row(row: LogRow) {
  <li
    id="break-{row.id}"
    class="break"
    class.on-air={row.status is :on_air(_)}
    class.lost={row.status is :lost(_)}
  >
    <div class="heading">
      <div class="name">
        <time>{exact_time(row.start)}</time>
        <h3>{row.name}</h3>
        match row.slip {
          none => <span class="slip extra">"extra"</span>
          some(0) => {}
          some(slip) => <span class="slip">{signed(slip)}</span>
        }
      </div>
      <p class="summary">
        match row.status {
          :planned(plan) => "{fill_summary(plan)}"
          :on_air(playout) => "On air · {air_summary(playout)}"
          :aired(playout) => "Ran {air_summary(playout)}"
          :lost(loss) => "{loss_label(loss)}"
        }
      </p>
      <AddOrDropTime id={row.id} start={row.start} is_planned={row.status is :planned(_)}/>
      <CancelOrRestore id={row.id} start={row.start}/>
    </div>
    match row.status {
      :planned(plan) => <BreakStrip plan={plan}/>
      :on_air(playout) => <BreakStrip plan={playout.plan} played={playout.seconds}/>
      :aired(playout) => <BreakStrip plan={playout.plan} played={playout.seconds} is_over={true}/>
      :lost(_) => {}
    }
  </li>
}

// Cancel and Restore are one button, so that it keeps the focus when it's pressed.
view CancelOrRestore(id: Int, start: Int) {
  live can_restore = studio.evening.allows(:restore_break(id))
  live verb = if @can_restore { "Restore" } else { "Cancel" }

  if @can_restore or studio.evening.allows(:cancel_break(id)) {
    <button
      class="ghost small cancel"
      aria-label="{@verb} the {short_time(start)} break"
      on.click={studio.give(if @can_restore { :restore_break(id) } else { :cancel_break(id) })}
    >
      {@verb}
    </button>
  }
}

// Add and Drop are one button, so that it keeps the focus when it's pressed.
view AddOrDropTime(id: Int, start: Int, is_planned: Bool) {
  live can_drop = studio.evening.allows(:drop_time(id))
  live command = if @can_drop { Command.drop_time(id) } else { Command.add_time(id) }
  live change = if @can_drop {
    "Take {extra_time} seconds off"
  } else {
    "Add {extra_time} seconds to"
  }

  if @can_drop or is_planned {
    <button
      class="ghost small extra-time"
      class.added={@can_drop}
      aria-label="{@change} the {short_time(start)} break"
      disabled={not studio.evening.allows(@command)}
      on.click={studio.give(@command)}
    >
      "{if @can_drop { "Drop" } else { "Add" }} :{extra_time}"
    </button>
  }
}

fn signed(slip: Int) -> Text {
  "{if slip > 0 { "+" } else { "−" }}{minutes_and_seconds(slip.abs())}"
}

fn fill_summary(plan: Break) -> Text {
  sold = minutes_and_seconds(plan.spots.sum(spot => spot.length))
  promos = minutes_and_seconds(plan.unsold_seconds())
  "{sold} spots + {promos} promos = {minutes_and_seconds(plan.slot.length)} · {dollars(plan.revenue())}"
}

fn air_summary(playout: Playout) -> Text {
  billed = dollars(playout.airings().sum(airing => airing.charge()))
  length = minutes_and_seconds(playout.plan.slot.length)
  "{minutes_and_seconds(playout.seconds)} of {length} · {billed} billed"
}

table loss_label(loss: Loss) -> Str {
  :canceled    => "Canceled"
  :news        => "Lost to news"
  :out_of_time => "Runs past 10:00"
}
