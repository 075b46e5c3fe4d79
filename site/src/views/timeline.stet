// The printed evening above the real one, with a thread from each break to where it has slid.
import ../rules/blocks { blocks }
import ../rules/clock { closing_time, exact_time, minute, short_time }
import ../rules/log_rows { printed, printed_start }
import ../rules/rundown { Rundown }
import ../studio

const half_hour = 30 * minute

pub view Timeline() {
  live rundown = studio.evening.rundown

  // The scale grows half an hour at a time, so that it mostly holds still.
  live span = closing_time + max(@rundown.overrun().ceil_div(half_hour), 1) * half_hour

  <section
    class="panel timeline"
    role="img"
    aria-label="The evening as printed, and as it's running"
  >
    <div class="names">
      <span>"Printed"</span><span class="key">"Breaks"</span><span>"Actual"</span>
    </div>
    <div class="chart">
      for time in 0..@span by half_hour {
        <span class="tick" style.left="{percent(time, @span)}%">{short_time(time)}</span>
      }
      <Lane id="printed" rundown={printed} span={@span}/>
      <Threads rundown={@rundown} span={@span}/>
      <Lane id="actual" rundown={@rundown} span={@span}/>
      <div class="off-air" style.left="{percent(closing_time, @span)}%">
        <span>"Off the air"</span>
      </div>
      <div id="playhead" style.left="{percent(studio.evening.now, @span)}%"></div>
    </div>
  </section>
}

fn percent(seconds: Int, span: Int) -> F64 { 100.0 * F64(seconds) / F64(span) }

view Lane(id: Literal, rundown: Rundown, span: Int) {
  <div id={id} class="lane">
    for block in blocks(rundown) {
      <Bar
        start={block.start}
        end={block.end}
        span={span}
        tip={block.title}
        class.game={block.is_game}
      >
        if block.is_game or block.end - block.start > 15 * minute { <span>{block.title}</span> }
      </Bar>
    }
    for segment in rundown.segments {
      if segment.kind is :stoppage(_) {
        <Bar
          start={segment.start}
          end={segment.end()}
          span={span}
          tip={segment.title()}
          class="stoppage"
        />
      } else if segment.is_break() {
        <Bar
          start={segment.start}
          end={segment.end()}
          span={span}
          tip={segment.title()}
          class="pod"
          class.gone={rundown.loss(segment) is not none}
        />
      }
    }
    for i, bulletin in rundown.bulletins key i {
      <Bar start={bulletin.start} end={bulletin.end} span={span} tip="News" class="news"/>
    }
  </div>
}

view Bar(start: Int, end: Int, span: Int, tip: Str, children: view(), ...div) {
  <div
    class="bar"
    style.left="{percent(start, span)}%"
    style.width="{percent(end - start, span)}%"
    data-tip="{tip}, {exact_time(start)}"
    ...
  >
    children()
  </div>
}

view Threads(rundown: Rundown, span: Int) {
  <svg viewBox="0 0 {span} 2" preserveAspectRatio="none">
    for segment in rundown.breaks() {
      was = printed_start(segment) else continue
      <path
        class.gone={rundown.loss(segment) is not none}
        d="M {was} 0 C {was} 1 {segment.start} 1 {segment.start} 2"
      />
    }
  </svg>
}
