// The choice of a moment to go back to. Nothing changes until it's confirmed.
import icons { Icon }
import widgets/dialog
import ../game
import ../rules/calendar
import ../rules/record { Tick }
import ./slider { Slider }
import ./tally { Tally }

pub view GoBackDialog(offered: Tick) {
  var moment = offered
  live now = game.record.now
  live scores = game.record.scores()
  live is_allowed = game.record.can_go_back_to(@moment)
  live moment_text = "{calendar.day_of(@moment).label} {calendar.time_text(@moment)}"

  <dialog.Dialog class="broad" aria-labelledby="back-title" on.close={game.close()}>
    <div class="going-back">
      <h2 id="back-title">"Go back to " <span class="moment">{@moment_text}</span></h2>
      <div class="picker">
        <button
          class="icon"
          aria-label="Ten minutes earlier"
          disabled={@moment == 0}
          on.click={@moment -= 1}
        >
          <Icon name={icons.chevron_left}/>
        </button>
        <Slider
          max={@now}
          autofocus
          aria-label="Moment to go back to"
          aria-valuetext={@moment_text}
          position={@moment}
          on.slide={@moment = value}
        />
        <button
          class="icon"
          aria-label="Ten minutes later"
          disabled={@moment == @now}
          on.click={@moment += 1}
        >
          <Icon name={icons.chevron_right}/>
        </button>
        <p class="ends muted">
          <span>{calendar.stamp(0)}</span> <span>"Now, {calendar.stamp(@now)}"</span>
        </p>
      </div>
      <Tally score={@scores[@moment]}/>
      <p class="outcome alert" class.warning={not @is_allowed} role="status">
        if @is_allowed {
          "Your moves from that moment on are dropped, and the same mishaps lie ahead. "
          "The week becomes practice, so it won't change your best stars."
        } else {
          "That's how the week stands now, so there's nothing to undo."
        }
      </p>
      <footer>
        <button on.click={game.close()}>"Cancel"</button>
        <button class="primary" disabled={not @is_allowed} on.click={game.go_back(@moment)}>
          "Confirm and go back"
        </button>
      </footer>
    </div>
  </dialog.Dialog>
}
