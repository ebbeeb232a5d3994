// The line above the rack, which says why the clock stopped and what to do next.
import icons { Icon }
import ../game
import ../rules/advice { Advice }
import ./alarm
import ./pulling
import ./wording

pub view Banner() {
  live pressing = advice.most_pressing(game.current, game.returns_expected)
  live is_urgent = game.is_alarmed or @pressing is :replace(_)

  <div class="banner" class.urgent={@is_urgent} tabindex="-1">
    <Icon name={if @is_urgent { icons.triangle_alert } else { icons.lightbulb }}/>
    <p role="status">
      if game.is_alarmed {
        <b>"{alarm.full_text(game.current.alarm)} The clock has stopped. "</b>
      }
      <span class="advice">{advice_text(@pressing)}</span>
    </p>
    if @pressing is :replace(bay) {
      <button class="danger small" on.click={pulling.begin(bay)}>"Replace disk {bay + 1}"</button>
    } else if game.current.is_over() {
      <button class="small" on.click={game.open(:report)}>"See the report"</button>
    } else if not game.is_running and not game.is_alarmed {
      <span class="muted wide-only">"Paused. Press Run when you're ready."</span>
    }
  </div>
}

fn advice_text(pressing: Advice) -> Text {
  match pressing {
    :week_is_over => "The week is over, and the closing audit has read every stripe."
    :replace(bay) => "Disk {bay + 1} is dead, and its pieces can't be rebuilt until it's replaced."
    :start_restore =>
      "The tape can bring an unreadable file back. Give Back up some time, and it restores first."
    :wait_for_spare(bay, due) => "Disk {bay + 1} is dead, and the next spare is due {wording.arrival_text(due)}. Until then, back up what's at risk."
    :expect_failure(bay) => {
      count = game.current.losses_without(bay).size()
      outlook = if count == 0 {
        "won't last a day. No file is known to depend on it, but a hidden bad spot could change that"
      } else {
        "won't last a day, and is known to be vital to {count.with_noun("file", "files")}"
      }

      "Disk {bay + 1} {outlook}. Rebuild, check and back up while it still works."
    }
    :start_rebuild =>
      "Stripes are waiting to be rebuilt, and Rebuild gets no time before the deadline."
    :use_the_night(percent) => "Overnight, {percent}% of the array goes unused, and there's nobody to slow down. Raise the overnight sliders."
    :ease_off => "At this pace the staff will miss Friday's deadline. Leave them more of the office hours, once you dare."
    :start_check => "Bad spots stay hidden until they're read. Give Check some time, before a failure finds them for you."
    :start_backup =>
      "Only the tape can bring back a stripe that has lost too much. Give Back up some time."
    :fall_short =>
      "At this pace the staff will miss Friday's deadline, even with all of the office hours."
    :carry_on => "Every job that has work gets some time, and the staff are on course."
  }
}
