// The journal, with the newest entry first.
import ../game
import ../rules/calendar

pub view EventLog() {
  <section class="panel log" aria-label="Log">
    <ol tabindex="0" aria-label="Log entries, newest first">
      for entry in game.current.journal.reversed() {
        <li class.alarm={entry.event.is_alarm()}>
          <span class="when">{calendar.stamp(entry.tick)}</span>
          <span class="what">{entry.event.text()}</span>
        </li>
      }
    </ol>
  </section>
}
