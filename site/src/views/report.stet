// The evening's result, which takes the control room's place at 10:00.
import icons { Icon }
import widgets/tabs
import ../rules/game { Game }
import ../rules/records
import ../rules/segments { period_name, quarters }
import ../rules/spots { dollars }
import ../studio
import ./money { MoneyBar }
import ./monitor { score_line }
import ./record_tables { AsRunTable, OwedTable }
import ./wire { Wire }

table Sheet | title: Str {
  owed      | "Airings owed"
  as_run    | "What aired"
  changes   | "What moved"
}

pub view Report() {
  var sheet = Sheet.owed

  <div class="report">
    <Verdict/>
    <section class="panel sheets">
      <tabs.Tabs
        id="sheets"
        aria-label="Records"
        items={Sheet.all}
        selected={@sheet}
        on.select={@sheet = value}
      >
        view label(tab) { {tab.title} }
      </tabs.Tabs>
      <tabs.Panel id="sheets">
        match @sheet {
          :owed => <OwedTable/>
          :as_run => <AsRunTable/>
          :changes => <Wire/>
        }
      </tabs.Panel>
    </section>
  </div>
}

view Verdict() {
  live accounts = studio.accounts
  live seed = studio.evening.seed
  live left_alone = records.loss_if_left_alone(@seed)
  live cut_off = records.as_run(studio.evening).count(line => line.outcome is :cut_off)

  <section class="panel verdict">
    <hgroup>
      <h2>"That's the night."</h2>
      <p id="result">{game_result(studio.evening.game)}</p>
    </hgroup>
    <dl class="headline">
      <div>
        <dt>"Revenue lost"</dt><dd class="danger">{dollars(@accounts.unplaced.dollars)}</dd>
      </div>
      <div><dt>"Airings owed"</dt><dd>"{@accounts.unplaced.count}"</dd></div>
    </dl>
    <MoneyBar accounts={@accounts}/>
    <dl class="sums">
      <div><dt>"Sold"</dt><dd>{dollars(@accounts.sold.dollars)}</dd></div>
      <div><dt>"Billed"</dt><dd>{dollars(@accounts.billed.dollars)}</dd></div>
      <div><dt>"of which rebooked"</dt><dd>{dollars(@accounts.recovered.dollars)}</dd></div>
      <div><dt>"Airings cut off, not billed"</dt><dd>"{@cut_off}"</dd></div>
    </dl>
    <p id="comparison">
      if studio.evening.entries.any(entry => entry.source is :coordinator(_)) {
        {comparison(@accounts.unplaced.dollars, @left_alone)}
      } else {
        "You left the log alone. Replay the same game, and see what a canceled break or an "
        "overtime does to the loss."
      }
    </p>
    <div class="row">
      <button class="primary" on.click={studio.start_over(@seed + 1)}>
        <Icon name={icons.play}/> "Next game"
      </button>
      <button on.click={studio.start_over(@seed)}>
        <Icon name={icons.rotate_ccw}/> "Replay this game"
      </button>
    </div>
  </section>
}

fn game_result(game: Game) -> Text {
  if not game.is_over { return "{score_line(game)}, and still playing when we left" }
  if game.period == quarters { return "Final: {score_line(game)}" }
  "Final after {period_name(game.period)}: {score_line(game)}"
}

fn comparison(lost: Int, left_alone: Int) -> Text {
  effect = if lost < left_alone {
    "saved {dollars(left_alone - lost)}"
  } else if lost > left_alone {
    "cost {dollars(lost - left_alone)} more"
  } else {
    "made no difference"
  }

  "Left alone, this game would have lost {dollars(left_alone)}. Your calls {effect}."
}

expect comparison(400, 1000).ends_with("lost $1,000. Your calls saved $600.")
expect comparison(1000, 1000).ends_with("made no difference.")
