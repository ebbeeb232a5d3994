// A console over an aging disk array, in the busiest week of an accounting office.
import ./game
import ./views/banner { Banner }
import ./views/clock { WeekClock }
import ./views/file_list { FileList }
import ./views/log { EventLog }
import ./views/office_panel { OfficePanel }
import ./views/planner { Planner }
import ./views/pulling { PullDialog }
import ./views/rack { Rack }
import ./views/tally { Tally }

view Page() {
  <main>
    <header>
      <hgroup>
        <h1>"Rebuilding the Old Server"</h1>
        <p>"Hartley & Voss, Accountants"</p>
      </hgroup>
      <Tally/>
      <WeekClock/>
    </header>
    <Banner/>
    <Rack/>
    <div class="desk">
      <Planner/>
      <FileList/>
      <div class="news">
        <OfficePanel/>
        <EventLog/>
      </div>
    </div>
    match game.overlay {
      :nothing => {}
      :pulling(bay) => <PullDialog bay={bay}/>
    }
  </main>
}
