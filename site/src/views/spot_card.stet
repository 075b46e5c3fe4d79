import icons { Icon }
import widgets/dialog
import ../rules/advertisers { Advertiser }
import ../rules/clock { short_time }
import ../rules/log_rows { printed }
import ../rules/spot_history
import ../rules/spots { Spot, dollars }
import ../studio
import ./monitor { logo }

pub view SpotCard(spot: Spot) {
  live advertiser = spot.advertiser
  live rivals = Advertiser.all.filter(it => it.trade == @advertiser.trade and it != @advertiser)

  <dialog.Dialog aria-label={spot.label()} on.close={studio.inspect(none)}>
    <div class="stack">
      <div class="banner trade-{@advertiser.trade.name}">
        <Icon name={logo(@advertiser)}/>
        <div><h2>{spot.label()}</h2><p>{@advertiser.slogan}</p></div>
      </div>
      <dl>
        <div><dt>"Length"</dt><dd>"{spot.length} seconds"</dd></div>
        <div><dt>"Price"</dt><dd>{dollars(spot.price)}</dd></div>
        <div><dt>"May air"</dt><dd>{spot.hours.label()}</dd></div>
        <div><dt>"Rival"</dt><dd>{@rivals.map(it => it.brand).join(", ")}</dd></div>
      </dl>
      <History spot={spot}/>
      <p id="standing">{spot_history.standing(studio.evening, spot)}</p>
      <button on.click={studio.inspect(none)}>"Close"</button>
    </div>
  </dialog.Dialog>
}

view History(spot: Spot) {
  <ol>
    <li>"Sold for the {short_time(printed.break_by_id(spot.booked_break).start)} break"</li>
    for i, step in spot_history.steps(studio.evening, spot) key i {
      <li>
        <small>"{short_time(step.time)} · {step.headline}"</small>
        "{step.move.reason.label} "
        <b class.danger={step.move.to is none}>{step.move.outcome()}</b>
      </li>
    }
  </ol>
}
