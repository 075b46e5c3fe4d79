import ../rules/accounts { Accounts, Tally }
import ../rules/spots { dollars }
import ../studio

pub view Money() {
  live accounts = studio.accounts

  <section class="panel money">
    <header>
      <h2>"Revenue"</h2>
      <p id="sold">"{dollars(@accounts.sold.dollars)} sold"</p>
    </header>
    <div class="body">
      <MoneyBar accounts={@accounts}/>
      <dl>
        <Figure kind="billed" label="Billed" tally={@accounts.billed}/>
        <Figure kind="recovered" label="of which rebooked" tally={@accounts.recovered}/>
        <Figure kind="to-come" label="Still to air" tally={@accounts.to_come}/>
        <Figure kind="unplaced" label="At risk" tally={@accounts.unplaced}/>
      </dl>
    </div>
  </section>
}

view Figure(kind: Literal, label: Str, tally: Tally) {
  <div id={kind}>
    <dt><i class={kind}></i>{label}</dt>
    <dd class="count">{tally.count.with_noun("spot", "spots")}</dd>
    <dd>{dollars(tally.dollars)}</dd>
  </div>
}

pub view MoneyBar(accounts: Accounts) {
  <div class="money-bar" aria-hidden="true">
    <i class="billed" style.flex-grow={accounts.billed.dollars - accounts.recovered.dollars}></i>
    <i class="recovered" style.flex-grow={accounts.recovered.dollars}></i>
    <i class="to-come" style.flex-grow={accounts.to_come.dollars}></i>
    <i class="unplaced" style.flex-grow={accounts.unplaced.dollars}></i>
  </div>
}

pub view WaitingSpots() {
  live waiting = studio.evening.traffic.waiting()

  <section class="panel waiting">
    <header>
      <h2>"Bumped, with no room"</h2>
      <p>"Owed if still here at 10:00"</p>
    </header>
    if @waiting.is_empty() {
      <p class="quiet">"Every spot has a place, for now. Click one in the log to see its terms."</p>
    }
    <ul class="scrolls" tabindex="-1">
      for spot in @waiting {
        <li>
          <button
            class="plain bumped trade-{spot.advertiser.trade.name}"
            on.click={studio.inspect(spot)}
          >
            <b>{spot.label()}</b>
            <small>{spot.hours.label()}</small>
            <span>{dollars(spot.price)}</span>
          </button>
        </li>
      }
    </ul>
  </section>
}
