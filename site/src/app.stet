// A console over an aging disk array, in the busiest week of an accounting office.
import icons { Icon }
import ./game
import ./views/banner { Banner }
import ./views/briefing { Briefing }
import ./views/clock { WeekClock }
import ./views/file_list { FileList }
import ./views/inspector { Inspector }
import ./views/log { EventLog }
import ./views/office_panel { OfficePanel }
import ./views/planner { Planner }
import ./views/pulling { PullDialog }
import ./views/rack { Rack }
import ./views/report { Report }
import ./views/tally { Tally }

view Page() {
  <main>
    <header>
      <hgroup>
        <h1>"Rebuilding the Old Server"</h1>
        <p>
          "Hartley & Voss, Accountants · {game.record.scenario.title}, no. {game.record.number}"
        </p>
      </hgroup>
      <Tally/>
      <div class="row">
        <WeekClock/>
        <button class="ghost" on.click={game.open(:briefing)}>
          <Icon name={icons.rotate_ccw}/>"New week"
        </button>
      </div>
    </header>
    <Banner/>
    <Rack/>
    <div class="desk">
      <Planner/>
      <FileList/>
      <div class="news">
        <OfficePanel/>
        <EventLog/>
      </div>
    </div>
    match game.overlay {
      :nothing => {}
      :briefing => <Briefing/>
      :report => <Report/>
      :inspecting(at) => <Inspector at={at}/>
      :pulling(bay) => <PullDialog bay={bay}/>
    }
  </main>
}
