// The week that's being played, and its clock.
import storage
import ./best
import ./rules/catalog { FileId }
import ./rules/forecast
import ./rules/goals
import ./rules/record { Record, Tick, TimedMove }
import ./rules/scenario { Scenario, WeekNumber }
import ./rules/stripe { Bay }
import ./rules/week { Move, Week }

pub table Speed | label: Str | tick_time: Duration {
  slow          | "1×"       | 500ms
  fast          | "3×"       | 167ms
  fastest       | "10×"      | 50ms
}

// A dialog that covers the console. The clock waits while one is open.
pub type Overlay =
  | nothing
  | briefing
  | help
  | pulling(Bay)
  | inspecting(at: Int)
  | report
  | post_mortem(file: FileId, opened_from: Overlay)
  | going_back(offered: Tick, opened_from: Overlay)

live saved = storage.slot("week", Record {}, on.outside_change: follow_other_tab())

// The week is kept here as well as in the slot, so that it goes on if the browser won't save it.
pub var record = @saved.value
pub var current = reopened(@record)
pub var speed = Speed.slow
pub var is_running = false

pub var overlay = if @record.has_begun() { Overlay.nothing } else { Overlay.briefing }

pub live is_alarmed = @current.alarm.is_raised()
pub live stripes = @current.array.stripes
pub live files_at_risk = @current.files_at_risk()
pub live work_ahead = forecast.work_ahead(@current)
pub live returns_expected = forecast.returns_after(@current, @work_ahead)

fn reopened(found: Record) -> Week {
  var played = found.replay()
  played.forget_disk_news()
  played
}

pub fn start(wanted: Scenario, seed: WeekNumber) {
  take_up(Record { scenario: wanted, number: seed })
  @saved.set(@record)
  @overlay = :nothing
}

pub fn go_back(moment: Tick) {
  var wanted = copy @record
  if not wanted.go_back(moment) { return }
  take_up(wanted)
  @saved.set(@record)
  @overlay = :nothing
}

// Every tab has the same week, so that one which was left open can't save an older one over it.
fn follow_other_tab() {
  take_up(@saved.found else return)
  @current.forget_disk_news()
  if @overlay is :pulling(_) | :report | :post_mortem(..) | :going_back(..) { @overlay = :nothing }
}

fn take_up(wanted: Record) {
  // Another tab's clock saves up to twenty times a second, which is too often to start from Monday.
  if wanted.now > @record.now and wanted == Record { ..@record, now: wanted.now } {
    while @current.now < wanted.now { @current.advance() }
  } else {
    @current = wanted.replay()
  }

  @record = wanted
  @is_running = false
}

pub fn make(move: Move) {
  @current.make(move)
  @record.moves.push(TimedMove { tick: @current.now, move })
  @saved.set(@record)
  if @is_alarmed { @is_running = false }
}

pub fn open(wanted: Overlay) { @overlay = wanted }

pub fn open_post_mortem(file: FileId) { @overlay = :post_mortem(file, @overlay) }

pub fn offer_to_go_back(moment: Tick) { @overlay = :going_back(moment, @overlay) }

pub fn close() {
  @overlay = match @overlay {
    :post_mortem(_, opened_from) | :going_back(_, opened_from) => opened_from
    else => :nothing
  }
}

pub fn toggle_clock() {
  if @is_running { @is_running = false } else { run_at(@speed) }
}

pub fn run_at(wanted: Speed) {
  @speed = wanted
  if @current.is_over() { return }
  @is_running = true
  @current.acknowledge_alarm()
}

task keep_time {
  run while @is_running and @overlay == :nothing

  loop {
    await sleep(@speed.tick_time)

    // The week mustn't slip by while the technician is in another tab.
    if Window.is_visible() { tick() } else { @is_running = false }
  }
}

fn tick() {
  @current.advance()
  @record.now = @current.now
  @saved.set(@record)
  if @is_alarmed { @is_running = false }
  if @current.is_over() {
    @is_running = false
    @overlay = :report
    if not @record.is_practice() { best.note(@record.scenario, goals.stars(@current)) }
  }
}
