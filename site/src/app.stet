import widgets/tooltips
import ./views/live_log { LiveLog }
import ./views/masthead { Masthead }

view Page() {
  <main>
    <Masthead/>
    <LiveLog/>
    <tooltips.Tooltips/>
  </main>
}
