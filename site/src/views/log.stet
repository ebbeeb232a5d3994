// The journal, with the newest entry first.
import ../game
import ../rules/calendar
import ../rules/journal { Event }

pub view EventLog() {
  <section class="panel log" aria-label="Log">
    <ol tabindex="0" aria-label="Log entries, newest first">
      for entry in game.current.journal.reversed() {
        <li class.bold={is_bold(entry.event)}>
          <span class="when">{calendar.stamp(entry.tick)}</span>
          <span class="what">{entry.event.text()}</span>
        </li>
      }
    </ol>
  </section>
}

fn is_bold(event: Event) -> Bool {
  event is :disk_clicking(_) | :disk_failed(_) | :spare_arrived | :file_became(_, :gone)
}
