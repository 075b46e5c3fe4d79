import widgets/tooltips
import ./studio
import ./views/desk { Desk }
import ./views/keys { KeyHints }
import ./views/live_log { LiveLog }
import ./views/masthead { Masthead }
import ./views/money { Money, WaitingSpots }
import ./views/monitor { Monitor }
import ./views/report { Report }
import ./views/spot_card { SpotCard }
import ./views/timeline { Timeline }
import ./views/wire { Wire }

view Page() {
  <main on.keydown={keys.press(event)}>
    <Masthead/>
    <Timeline/>
    if studio.evening.is_over() { <Report/> } else { <ControlRoom/> }
    if studio.inspected is some(spot) { <SpotCard spot={spot}/> }
    <tooltips.Tooltips/>
  </main>
}

view ControlRoom() {
  <div class="console">
    <div class="column"><Monitor/><Desk/><Wire/></div>
    <LiveLog/>
    <div class="column"><Money/><WaitingSpots/><KeyHints/></div>
  </div>
}
