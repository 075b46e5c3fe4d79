import widgets/tooltips
import ./views/desk { Desk }
import ./views/live_log { LiveLog }
import ./views/masthead { Masthead }
import ./views/money { Money, WaitingSpots }
import ./views/monitor { Monitor }
import ./views/timeline { Timeline }
import ./views/wire { Wire }

view Page() {
  <main>
    <Masthead/>
    <Timeline/>
    <ControlRoom/>
    <tooltips.Tooltips/>
  </main>
}

view ControlRoom() {
  <div class="console">
    <div class="column"><Monitor/><Desk/><Wire/></div>
    <LiveLog/>
    <div class="column"><Money/><WaitingSpots/></div>
  </div>
}
