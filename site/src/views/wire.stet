// What has changed the log, newest first.
import ../rules/clock { short_time }
import ../rules/evening { Entry }
import ../rules/reasons { Move }
import ../studio

pub view Wire() {
  live count = studio.evening.entries.size

  <section class="panel wire">
    <header><h2>"What moved, and why"</h2></header>
    <div class="scrolls">
      if @count == 0 {
        <p class="quiet">
          "Nothing yet. The log assumes a game that ends at 9:00 sharp, and no game ever has."
        </p>
      }
      <ol>
        for i, entry in reverse studio.evening.entries key i {
          <li class="entry" class.yours={entry.source is not :game}>
            <Story entry={entry} is_newest={i == @count - 1}/>
          </li>
        }
      </ol>
    </div>
    <p class="sr-only" role="status">{studio.evening.entries.last()?.headline else ""}</p>
  </section>
}

view Story(entry: Entry, is_newest: Bool) {
  <time>{short_time(entry.time)}</time>
  <div>
    <h3>{entry.headline}</h3>
    if not entry.moves.is_empty() {
      <details open={is_newest}>
        <summary>{summary(entry.moves)}</summary>
        <ul>
          for move in entry.moves key move.spot.id {
            <li class="move trade-{move.spot.advertiser.trade.name}">
              <b>{move.spot.label()}</b>
              <span>{move.reason.label}</span>
              <em class.danger={move.to is none}>{move.outcome()}</em>
            </li>
          }
        </ul>
      </details>
    }
  </div>
}

fn summary(moves: [Move]) -> Text {
  placed = moves.count(move => move.to is not none)
  var parts = List<Text>()
  if placed > 0 { parts.push("{placed} rebooked") }
  if placed < moves.size { parts.push("{moves.size - placed} left with no room") }
  parts.join(", ")
}
