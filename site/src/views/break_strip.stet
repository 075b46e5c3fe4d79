// One break drawn to scale, with a block for each spot and promo.
import icons { Icon }
import ../rules/breaks { Break }
import ../rules/cues { Cue, running_order }
import ../rules/spots { Spot, dollars }
import ../studio

// `played` is how many seconds have aired, and `is_over` says that no more will.
pub view BreakStrip(plan: Break, played: Int? = none, is_over: Bool = false) {
  <div class="strip">
    for cue in running_order(plan) key identity(cue) {
      <div class="block" style.width="{share(plan, cue.item.length())}%">
        match cue.item {
          :spot(spot) => <SpotBlock spot={spot} is_replacement={spot.booked_break != plan.slot.id}/>
          :promo(promo) => <span
            class="promo"
            tabindex="0"
            data-tip="Promo: {promo.title}, {promo.length}s"
          >
            <span class="sr-only">"Promo "</span> "{promo.length}s"
          </span>
        }
      </div>
    }
    if played is some(seconds) {
      <div class="played" class.moving={not is_over} style.width="{share(plan, seconds)}%"></div>
      if is_over and seconds < plan.slot.length {
        <div class="dropped" style.left="{share(plan, seconds)}%"></div>
      }
    }
  </div>
}

// A spot keeps its block as the break slides, so that only a newcomer is animated.
fn identity(cue: Cue) -> Text {
  if cue.item is :spot(spot) { "spot {spot.id}" } else { "promo {cue.start}" }
}

fn share(plan: Break, seconds: Int) -> F64 { 100.0 * F64(seconds) / F64(plan.slot.length) }

view SpotBlock(spot: Spot, is_replacement: Bool) {
  live trade = spot.advertiser.trade

  <button
    class="plain spot trade-{@trade.name}"
    class.replacement={is_replacement}
    data-tip="{spot.label()} · {@trade.label} · {dollars(spot.price)} · may air {spot.hours.label()}"
    on.click={studio.inspect(spot)}
  >
    <b>{spot.advertiser.brand}</b>
    <small>
      if is_replacement { <Icon name={icons.corner_down_right}/> }
      "{spot.length}s" <span class="price">" · {dollars(spot.price)}"</span>
    </small>
  </button>
}
