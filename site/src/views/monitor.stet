// The control room's monitor, which shows what's going out.
import icons { Icon }
import ../rules/advertisers { Advertiser }
import ../rules/game { Game }
import ../rules/picture { picture }
import ../studio
import ./court { Court }

pub view Monitor() {
  <section class="monitor" aria-label="Monitor">
    if studio.evening.now == 0 and not studio.evening.is_in_news() {
      <OpeningScreen/>
    } else {
      match picture(studio.evening) {
        :commercial(:spot(spot)) => <Commercial key={spot.id} advertiser={spot.advertiser}/>
        :commercial(:promo(promo)) => <Slate title={promo.title} detail="Only on Channel 47"/>
        :show(show) => <Slate title={show.title} detail={score_line(studio.evening.game)}/>
        :news(headline) => <Bulletin headline={headline}/>
        :court(caption) => <Court game={studio.evening.game} caption={caption}/>
      }
      <p class="lamp" class.lit={studio.is_playing}>
        if studio.is_playing { "On air" } else { "Paused" }
      </p>
    }
  </section>
}

view OpeningScreen() {
  <div class="scene bars">
    <div>
      <h2>"The game is going to run long."</h2>
      <p>
        "You have {studio.evening.traffic.sold.size} commercials to air by 10:00. Go on air, and "
        "watch the log repack itself. Then make things worse with the buttons below."
      </p>
    </div>
  </div>
}

view Commercial(advertiser: Advertiser) {
  <div class="scene commercial trade-{advertiser.trade.name}">
    <Icon name={logo(advertiser)}/>
    <h2>{advertiser.brand}</h2>
    <p>{advertiser.slogan}</p>
  </div>
}

view Slate(title: Str, detail: Str) {
  <div class="scene slate">
    <span class="channel" aria-hidden="true">"47"</span>
    <h2>{title}</h2>
    <p>{detail}</p>
  </div>
}

view Bulletin(headline: Str) {
  <div class="scene bulletin">
    <Icon name={icons.globe}/>
    <h2>"Breaking news"</h2>
    <p>{headline}</p>
  </div>
}

pub fn score_line(game: Game) -> Text {
  if game.seconds_played == 0 { return "Foxes at Herons, next" }
  "Foxes {game.away_score}, Herons {game.home_score}"
}

pub table logo(advertiser: Advertiser) -> icons.Drawing {
  :bison   => icons.truck
  :volta   => icons.car_front
  :nonna   => icons.chef_hat
  :zippy   => icons.pizza
  :old_oar => icons.beer
  :tundra  => icons.snowflake
  :brolly  => icons.umbrella
  :anvil   => icons.anvil
  :chirp   => icons.bird
  :orbit   => icons.satellite
  :fizzo   => icons.cup_soda
  :koko    => icons.cherry
  :klix    => icons.toy_brick
  :wobble  => icons.bot
  :tern    => icons.plane
  :lagoon  => icons.ship
  :hops    => icons.rabbit
  :stride  => icons.footprints
  :doze    => icons.bed_double
  :nimbus  => icons.cloud_moon
}
