// The first screen, where a week is chosen.
import icons { Icon }
import widgets/dialog
import ../best
import ../game
import ../rules/office
import ../rules/scenario { Scenario, WeekNumber }
import ./primer { Primer }

pub view Briefing() {
  var chosen = game.record.scenario
  var number: WeekNumber? = game.record.number
  live is_midweek = game.record.has_begun() and not game.current.is_over()

  fn start() {
    if @number is some(seed) { game.start(@chosen, seed) }
  }

  <dialog.Dialog class="broad" aria-labelledby="briefing-title" on.close={game.close()}>
    // Enter in any field sends the form, so that's never the way to give up a week.
    <form on.submit={if not @is_midweek { start() }}>
      <h2 id="briefing-title">"Monday, 08:00. A disk has died."</h2>
      <p class="story">
        "You look after the server at Hartley & Voss, part time. They have {office.returns_due} tax returns to file by "
        "Friday at five, and every minute that you spend rebuilding, checking or backing up slows them down. "
        <b>"Lose no file, let them finish, and leave nothing at risk."</b>
      </p>
      <Primer/>
      <fieldset>
        <legend>"How bad a week?"</legend>
        for choice in Scenario.all {
          <label class="choice">
            <input
              type="radio"
              name="scenario"
              aria-label={choice.title}
              checked={@chosen == choice}
              on.change={@chosen = choice}
            />
            <span>
              <b>{choice.title}</b> <small>{choice.about}</small> <BestResult choice={choice}/>
            </span>
          </label>
        }
      </fieldset>
      <footer class="sticky-footer">
        <p class="muted">
          "Each week number brings its own mishaps, and some may not be winnable."
        </p>
        <label class="number-field">
          "Week number" <input inputmode="numeric" value={edit @number}/>
        </label>
        <button type="button" class="ghost shuffle" on.click={@number = 1 + Random.below(9999)}>
          <Icon name={icons.dices}/>"Shuffle"
        </button>
        if @is_midweek {
          <button type="button" autofocus on.click={game.close()}>"Keep playing"</button>
          <button type="button" class="primary" disabled={@number is none} on.click={start()}>
            "Give up and start over"
          </button>
        } else {
          <button class="primary" autofocus disabled={@number is none}>"Start the week"</button>
        }
      </footer>
      if @number is none {
        <p class="danger" role="alert">"A week's number is from 1 to 9999."</p>
      }
    </form>
  </dialog.Dialog>
}

view BestResult(choice: Scenario) {
  if best.stars_for(choice) is some(stars) {
    <small class="best warning" role="img" aria-label="Your best: {stars} of 3 stars">
      "{"★".repeat(stars)}{"☆".repeat(3 - stars)}"
    </small>
  }
}
