// The week that's being played, and its clock.
import ./rules/catalog
import ./rules/forecast
import ./rules/journal { Event }
import ./rules/risk
import ./rules/scenario { Scenario, WeekNumber }
import ./rules/stripe { Bay }
import ./rules/week { Move, Week }

pub table Speed | label: Str | tick_time: Duration {
  slow          | "1×"       | 500ms
  fast          | "3×"       | 167ms
  fastest       | "10×"      | 50ms
}

// A dialog that covers the console. The clock waits while one is open.
pub type Overlay = nothing | briefing | pulling(Bay) | inspecting(at: Int) | report

pub var chosen = Scenario.busy
pub var number: WeekNumber = 1
pub var current = Week(:busy, 1)
pub var speed = Speed.slow
pub var is_running = false
pub var overlay = Overlay.briefing

// What stopped the clock, until it's run again.
pub var alarms: List<Event> = []

pub live stripes = @current.array.stripes
pub live files_at_risk = risk.files_at_risk(catalog.files, @stripes)
pub live work_ahead = forecast.work_ahead(@current)
pub live returns_expected = forecast.returns_after(@current, @work_ahead)

pub fn start(wanted: Scenario, seed: WeekNumber) {
  (@chosen, @number) = (wanted, seed)
  @current = Week(wanted, seed)
  @is_running = false
  @alarms = []
  @overlay = :nothing
}

pub fn make(move: Move) { @current.make(move) }

pub fn open(wanted: Overlay) { @overlay = wanted }

pub fn close() { @overlay = :nothing }

pub fn toggle_clock() {
  if @is_running { @is_running = false } else { run_at(@speed) }
}

pub fn run_at(wanted: Speed) {
  @speed = wanted
  @is_running = not @current.is_over()
  @alarms = []
}

task keep_time {
  run while @is_running and @overlay == :nothing

  loop {
    await sleep(@speed.tick_time)

    // The week mustn't slip by while the technician is in another tab.
    if Window.is_visible() { tick() } else { @is_running = false }
  }
}

fn tick() {
  seen = @current.journal.size
  @current.advance()
  if @current.is_over() {
    @is_running = false
    @overlay = :report
    return
  }

  @alarms = @current.journal[seen..].map(entry => entry.event).filter(needs_a_decision)
  if not @alarms.is_empty() { @is_running = false }
}

// A delivery is only worth stopping for if there's a disk to use it on.
fn needs_a_decision(event: Event) -> Bool {
  if event != :spare_arrived { return event.is_alarm() }
  @current.array.disks.any(disk => disk is :dead | :clicking)
}
