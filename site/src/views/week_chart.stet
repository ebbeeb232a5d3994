// The whole week at a glance: the work that the staff got done, and below it the files at risk.
import ../game
import ../rules/calendar { Day, deadline }

// Each file at risk is drawn this tall, in a lane that has room for all of them.
const file_height = 4

const wanted: Text = area(List.filled_by(deadline, calendar.demand_at))

// The outline of a bar for each tick, standing on y = 100. Equal neighbors share one edge.
fn area(heights: [Int], from: Int = 0) -> Text {
  var path = "M{from} 100", last = 0
  for step, height in heights {
    if height != last { path.add("H{from + step}V{100 - height}") }
    last = height
  }

  "{path}H{from + heights.size}V100Z"
}

expect area([30, 30, 0, 50], from: 5) == "M5 100H5V70H7V100H8V50H9V100Z"

pub view WeekChart() {
  live history = game.current.history
  live now = game.current.now
  live most_at_risk = @history.map(it => it.at_risk).max() else 0

  <figure>
    <svg
      class="work"
      viewBox="0 0 {deadline} 100"
      preserveAspectRatio="none"
      role="img"
      aria-label="The staff's work through the week"
    >
      <path class="wanted" d={wanted}/>
      <path class="expected" d={area(game.work_ahead, from: @now)}/>
      <path class="done" d={area(@history.map(it => it.work))}/>
      <line x1={@now} x2={@now} y1="0" y2="100"/>
    </svg>
    <svg
      class="risk"
      viewBox="0 0 {deadline} 100"
      preserveAspectRatio="none"
      role="img"
      aria-label="Files at risk through the week, at most {@most_at_risk}"
    >
      <path class="at-risk" d={area(@history.map(it => it.at_risk * file_height))}/>
      <line x1={@now} x2={@now} y1="0" y2="100"/>
    </svg>
    <div class="days" aria-hidden="true">
      for day in Day.all {
        <span style.left="{100 * calendar.tick_at(day, 13) / deadline}%">{day.label[..3]}</span>
      }
    </div>
    <figcaption>
      <span class="done">"Done"</span>
      <span class="expected">"Expected"</span>
      <span class="wanted">"Held up"</span>
      <span class="at-risk">"Files at risk"</span>
    </figcaption>
  </figure>
}
