// The whole week at a glance: the work that the staff got done, and below it the files at risk.
import ../game
import ../rules/calendar { Day, deadline }
import ../rules/catalog

// Each file at risk is drawn this tall, in a lane that has room for all of them.
const file_height = 4

// What the closing audit leaves at risk takes no time, so it's drawn past the deadline, this wide.
const audit_width = 10
const full_width = deadline + audit_width

const wanted: Text = area(List.filled_by(deadline, calendar.demand_at))

// The outline of a bar for each tick, standing on y = 100. Equal neighbors share one edge.
fn area(heights: [Int], from: Int = 0) -> Text {
  var path = "M{from} 100", last = 0
  for step, height in heights {
    if height != last { path.add("H{from + step}V{100 - height}") }
    last = height
  }

  "{path}H{from + heights.size}V100Z"
}

expect area([30, 30, 0, 50], from: 5) == "M5 100H5V70H7V100H8V50H9V100Z"

pub view WeekChart() {
  live history = game.current.history
  live now = game.current.now
  live left_at_risk = if game.current.is_over() { some(game.files_at_risk.size) } else { none }
  live at_risk = @history.map(it => it.at_risk)
    + if @left_at_risk is some(count) { List.filled(audit_width, count) } else { [] }

  <figure>
    <svg
      class="work"
      viewBox="0 0 {full_width} 100"
      preserveAspectRatio="none"
      role="img"
      aria-label="The staff's work through the week"
    >
      <path class="wanted" d={wanted}/>
      <path class="expected" d={area(game.work_ahead, from: @now)}/>
      <path class="done" d={area(@history.map(it => it.work))}/>
      <line x1={@now} x2={@now} y1="0" y2="100"/>
    </svg>
    <div class="lane">
      <svg
        class="risk"
        viewBox="0 0 {full_width} 100"
        preserveAspectRatio="none"
        role="img"
        aria-label="Files at risk through the week, at most {@at_risk.max() else 0}"
      >
        <path class="at-risk" d={area(@at_risk.map(count => count * file_height))}/>
        <line x1={@now} x2={@now} y1="0" y2="100"/>
      </svg>
      for count in 0..=catalog.files.size by catalog.files.size / 2 {
        <span class="level" aria-hidden="true" style.bottom="{count * file_height}%">
          "{count}"
        </span>
      }
      if @left_at_risk is some(count) {
        <span class="left-at-risk" aria-hidden="true" style.bottom="{count * file_height}%">
          "{count}"
        </span>
      }
    </div>
    <div class="days" aria-hidden="true">
      for day in Day.all {
        <span style.left="{100 * calendar.tick_at(day, 13) / full_width}%">{day.label[..3]}</span>
      }
    </div>
    <figcaption>
      <span class="done">"Done"</span>
      <span class="expected">"Expected"</span>
      <span class="wanted">"Held up"</span>
      <span class="at-risk">
        "Files at risk"
        if @left_at_risk is some(count) { ", {count} after the audit" }
      </span>
    </figcaption>
  </figure>
}
