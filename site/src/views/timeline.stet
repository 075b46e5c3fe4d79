// The printed evening above the real one, with a thread from each break to where it has slid.
import widgets/list_keys
import ../rules/blocks { blocks }
import ../rules/clock { closing_time, exact_time, minute, short_time }
import ../rules/log_rows { printed, printed_start }
import ../rules/rundown { Rundown }
import ../rules/segments { Segment }
import ../studio

const half_hour = 30 * minute

pub view Timeline() {
  live rundown = studio.evening.rundown

  // The scale grows half an hour at a time, so that it mostly holds still.
  live span = closing_time + max(@rundown.overrun().ceil_div(half_hour), 1) * half_hour

  <section class="panel timeline" aria-label="The evening as printed, and as it's running">
    <div class="names" aria-hidden="true">
      <span>"Printed"</span><span class="key">"Breaks"</span><span>"Actual"</span>
    </div>
    <div class="chart">
      for time in 0..@span by half_hour {
        <span class="tick" aria-hidden="true" style.left="{percent(time, @span)}%">
          {short_time(time)}
        </span>
      }
      <Lane id="printed" label="Printed" rundown={printed} span={@span}/>
      <Threads rundown={@rundown} span={@span}/>
      <Lane id="actual" label="Actual" rundown={@rundown} span={@span}/>
      <div class="off-air" aria-hidden="true" style.left="{percent(closing_time, @span)}%">
        <span>"Off the air"</span>
      </div>
      <div id="playhead" style.left="{percent(studio.evening.now, @span)}%"></div>
    </div>
  </section>
}

fn percent(seconds: Int, span: Int) -> F64 { 100.0 * F64(seconds) / F64(span) }

type Look = show | game | stoppage | pod | news

data Bar { key name: Text, look: Look, title: Text, start: Int, end: Int, is_gone: Bool = false }

// Each bar is drawn over those before it.
fn bars_of(rundown: Rundown) -> List<Bar> {
  var bars = blocks(rundown).map(block => Bar {
    name: block.title,
    look: if block.is_game { :game } else { :show },
    title: block.title,
    start: block.start,
    end: block.end,
  })

  for segment in rundown.segments {
    if segment.kind is :show(_) | :play(_) { continue }
    bars.push(bar_for(segment, rundown))
    if segment.standby is not none { bars.push(bar_for(segment.as_logged(), rundown)) }
  }

  for i, news in rundown.bulletins {
    bars.push(Bar {
      name: "news {i}",
      look: :news,
      title: "News",
      start: news.start,
      end: news.end,
    })
  }

  bars
}

fn bar_for(segment: Segment, rundown: Rundown) -> Bar {
  Bar {
    name: "{segment.title()} {segment.id}",
    look: if segment.is_break() { :pod } else { :stoppage },
    title: segment.title(),
    start: segment.start,
    end: segment.end(),
    is_gone: segment.is_break() and rundown.loss(segment) is not none,
  }
}

// Tab stops only at the first bar, and the arrows go on from there in order of time.
view Lane(id: Literal, label: Str, rundown: Rundown, span: Int) {
  live bars = bars_of(rundown)

  fn move_focus(from: Int, event: KeyEvent) {
    if event.alt or event.meta { return }  // These arrows go back and forward in the browser.
    move = list_keys.move_for(event.key, :row) else return
    by_time = List.filled_by(@bars.size, i => i).sorted_by(i => @bars[i].start)
    to = list_keys.item_after(move, by_time.find(from), by_time.size, :stop, _ => true) else return
    event.prevent_default()
    Window.focus("{id}-bar-{by_time[to]}")
  }

  <div id={id} class="lane" role="group" aria-label={label}>
    for i, bar in @bars {
      tip = "{bar.title}, {exact_time(bar.start)}"
      <div
        id="{id}-bar-{i}"
        class="bar"
        class.game={bar.look is :game}
        class.stoppage={bar.look is :stoppage}
        class.pod={bar.look is :pod}
        class.news={bar.look is :news}
        class.gone={bar.is_gone}
        style.left="{percent(bar.start, span)}%"
        style.width="{percent(bar.end - bar.start, span)}%"
        role="img"
        aria-label={tip}
        data-tip={tip}
        data-tip-keys={if i == 0 { "← →" } else { none }}
        tabindex={if i == 0 { 0 } else { -1 }}
        on.keydown={move_focus(i, event)}
      >
        if bar.look is :game or (bar.look is :show and bar.end - bar.start > 15 * minute) {
          <span>{bar.title}</span>
        }
      </div>
    }
  </div>
}

view Threads(rundown: Rundown, span: Int) {
  <svg viewBox="0 0 {span} 2" preserveAspectRatio="none" aria-hidden="true">
    for segment in rundown.breaks() {
      was = printed_start(segment) else continue
      <path
        class.gone={rundown.loss(segment) is not none}
        d="M {was} 0 C {was} 1 {segment.start} 1 {segment.start} 2"
      />
    }
  </svg>
}
