import ./clock { closing_time }
import ./cues { Item }
import ./evening { Evening }
import ./segments { Show }

// What the viewers at home can see.
pub type Picture = commercial(Item) | news(headline: Text) | show(Show) | court(caption: Text?)

const headlines: List<Text> = [
  "Escaped emu closes the interstate",
  "Cargo ship wedged under Harbor Bridge",
  "Mayor found, was at the game",
  "Molasses spill advances slowly on downtown",
  "Second emu sighted",
]

pub fn picture(evening: Evening) -> Picture {
  // No viewer sees a spot outside its hours, in place of the news, or after closing time.
  claim if result is :commercial(:spot(spot)) { spot.hours.start <= evening.now < spot.hours.end }
  claim (result is :news(_)) == evening.rundown.has_news_at(evening.now)
  claim if result is :commercial(_) { evening.now < closing_time }

  // Every second that a break counts as run is a second that it's on the screen.
  claim (result is :commercial(_)) == (evening.traffic.on_air is not none)
  claim if result is :commercial(item) { evening.traffic.on_air?.current_cue()?.item == item }

  if evening.traffic.on_air?.current_cue() is some(cue) { return :commercial(cue.item) }
  if evening.is_in_news() {
    return :news(headlines[(evening.rundown.bulletins.size - 1) % headlines.size])
  }

  segment = evening.rundown.segment_at(evening.now)
  match segment.kind {
    :show(show) => :show(show)
    :play(_) => :court(none)
    :stoppage(stoppage) => :court(stoppage.title)

    // In a break that isn't airing, the channel stays with what came before it.
    :commercials(_) => {
      if evening.rundown.segment_at(segment.start - 1).kind is :show(show) {
        :show(show)
      } else {
        :court("Break in play")
      }
    }
  }
}
