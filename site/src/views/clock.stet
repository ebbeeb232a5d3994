// The time of day, and the buttons that run it, stop it and put it back.
import icons { Icon }
import ../game { Speed }
import ../rules/calendar
import ./alarm { AlarmStrip }

pub view WeekClock() {
  live now = game.current.now
  live is_over = game.current.is_over()

  <div class="clock">
    <AlarmStrip/>
    <p class="time" role="timer">
      <Icon name={if calendar.shift_of(@now) == :day { icons.sun } else { icons.moon }}/>
      <span>"{calendar.day_of(@now).label} " <b>{calendar.time_text(@now)}</b></span>
    </p>
    <button class="go-back" aria-label="Go back" on.click={game.offer_to_go_back(@now)}>
      <Icon name={icons.rewind}/>
      <span class="wide-only">"Go back"</span>
    </button>
    <button class="primary run" disabled={@is_over} on.click={game.toggle_clock()}>
      <Icon name={if game.is_running { icons.pause } else { icons.play }}/>
      if game.is_running { "Pause" } else { "Run" }
    </button>
    <div class="segmented" role="group" aria-label="Speed">
      for speed in Speed.all {
        <button
          aria-pressed={game.speed == speed}
          disabled={@is_over}
          on.click={game.run_at(speed)}
        >
          {speed.label}
        </button>
      }
    </div>
  </div>
}
