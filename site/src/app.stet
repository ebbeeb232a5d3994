// A console over an aging disk array, in the busiest week of an accounting office.
import icons { Icon }
import widgets/shortcuts
import ./game
import ./rules/catalog
import ./rules/goals
import ./views/banner { Banner }
import ./views/briefing { Briefing }
import ./views/clock { WeekClock }
import ./views/file_list { FileList }
import ./views/going_back { GoBackDialog }
import ./views/help { Help }
import ./views/inspector { Inspector }
import ./views/log { EventLog }
import ./views/office_panel { OfficePanel }
import ./views/planner { Planner }
import ./views/post_mortem { PostMortem }
import ./views/pulling { PullDialog }
import ./views/rack { Rack }
import ./views/report { Report }
import ./views/tally { Tally }
import ./views/wording

view Page() {
  var listener = shortcuts.Listener()

  <main on.keydown={if @listener.press(event, help.commands) is some(chosen) { help.run(chosen) }}>
    <Masthead/>
    <Banner/>
    <Rack/>
    <div class="desk">
      <Planner/>
      <FileList/>
      <div class="news">
        <OfficePanel/>
        <EventLog/>
      </div>
    </div>
    match game.overlay {
      :nothing => {}
      :briefing => <Briefing/>
      :help => <Help/>
      :report => <Report/>
      :inspecting(at) => <Inspector at={at}/>
      :pulling(bay) => <PullDialog bay={bay}/>
      :post_mortem(id, _) => <PostMortem file={catalog.files[id]}/>
      :going_back(offered, _) => <GoBackDialog offered={offered}/>
    }
  </main>
}

view Masthead() {
  <header>
    <hgroup>
      <h1>"Rebuilding the Old Server"</h1>
      <p>
        if game.record.is_practice() {
          <b class="practice">
            "Practice, went back {wording.times_text(game.record.times_gone_back)}"
          </b>
        } else {
          "Hartley & Voss"
        }
        " · {game.record.scenario.title}, no. {game.record.number}"
      </p>
    </hgroup>
    <Tally score={goals.score(game.current)}/>
    <WeekClock/>
    <div class="extras">
      <button class="ghost" aria-label="New week" title="New week" on.click={game.open(:briefing)}>
        <Icon name={icons.calendar_plus}/>
        <span class="words">"New week"</span>
      </button>
      <button class="ghost icon" aria-label="Help" on.click={game.open(:help)}>
        <Icon name={icons.circle_question_mark}/>
      </button>
    </div>
  </header>
}
