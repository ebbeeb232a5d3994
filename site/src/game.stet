// The week that's being played, and its clock.
import storage
import ./best
import ./rules/catalog { FileId }
import ./rules/forecast
import ./rules/goals
import ./rules/journal { Event }
import ./rules/record { Record, Tick, TimedMove }
import ./rules/scenario { Scenario, WeekNumber }
import ./rules/stripe { Bay }
import ./rules/week { Move }

pub table Speed | label: Str | tick_time: Duration {
  slow          | "1×"       | 500ms
  fast          | "3×"       | 167ms
  fastest       | "10×"      | 50ms
}

// A dialog that covers the console. The clock waits while one is open.
pub type Overlay =
  | nothing
  | briefing
  | help
  | pulling(Bay)
  | inspecting(at: Int)
  | report
  | post_mortem(file: FileId, opened_from: Overlay)
  | going_back(offered: Tick, opened_from: Overlay)

live saved = storage.slot("week", Record {}, on.outside_change: follow_other_tab())

// The week is kept here as well as in the slot, so that it goes on if the browser won't save it.
pub var record = @saved.value
pub var current = @record.replay()
pub var speed = Speed.slow
pub var is_running = false

pub var overlay = if @record.has_begun() { Overlay.nothing } else { Overlay.briefing }

// The news of disks that stopped the clock, until it's run again. The week has the news of files.
pub var alarms: List<Event> = []

pub live is_alarmed = not @alarms.is_empty() or not @current.new_losses.is_empty()
pub live stripes = @current.array.stripes
pub live files_at_risk = @current.files_at_risk()
pub live work_ahead = forecast.work_ahead(@current)
pub live returns_expected = forecast.returns_after(@current, @work_ahead)

pub fn start(wanted: Scenario, seed: WeekNumber) {
  take_up(Record { scenario: wanted, number: seed })
  @saved.set(@record)
  @overlay = :nothing
}

pub fn go_back(moment: Tick) {
  var wanted = copy @record
  if not wanted.go_back(moment) { return }
  take_up(wanted)
  @saved.set(@record)
  @overlay = :nothing

  // Monday's dead disk came with the week, and never stopped the clock.
  if moment > 0 { raise_alarms() }
}

// Every tab has the same week, so that one which was left open can't save an older one over it.
fn follow_other_tab() {
  take_up(@saved.found else return)
  if @overlay is :pulling(_) | :report | :post_mortem(..) | :going_back(..) { @overlay = :nothing }
}

fn take_up(wanted: Record) {
  // Another tab's clock saves up to twenty times a second, which is too often to start from Monday.
  if wanted.now > @record.now and wanted == Record { ..@record, now: wanted.now } {
    while @current.now < wanted.now { @current.advance() }
  } else {
    @current = wanted.replay()
  }

  @record = wanted
  @is_running = false
  @alarms = []
}

pub fn make(move: Move) {
  @current.make(move)
  @record.moves.push(TimedMove { tick: @current.now, move })
  @saved.set(@record)
  if @is_alarmed { @is_running = false }
}

pub fn open(wanted: Overlay) { @overlay = wanted }

pub fn open_post_mortem(file: FileId) { @overlay = :post_mortem(file, @overlay) }

pub fn offer_to_go_back(moment: Tick) { @overlay = :going_back(moment, @overlay) }

pub fn close() {
  @overlay = match @overlay {
    :post_mortem(_, opened_from) | :going_back(_, opened_from) => opened_from
    else => :nothing
  }
}

pub fn toggle_clock() {
  if @is_running { @is_running = false } else { run_at(@speed) }
}

pub fn run_at(wanted: Speed) {
  @speed = wanted
  if @current.is_over() { return }
  @is_running = true
  @alarms = []
  @current.acknowledge_losses()
}

task keep_time {
  run while @is_running and @overlay == :nothing

  loop {
    await sleep(@speed.tick_time)

    // The week mustn't slip by while the technician is in another tab.
    if Window.is_visible() { tick() } else { @is_running = false }
  }
}

fn tick() {
  @current.advance()
  @record.now = @current.now
  @saved.set(@record)
  if @current.is_over() {
    @is_running = false
    @overlay = :report
    if not @record.is_practice() { best.note(@record.scenario, goals.stars(@current)) }
    return
  }

  raise_alarms()
}

// The clock has just reached this moment, so all of the log's entries for it are the last tick's.
fn raise_alarms() {
  latest = @current.journal.filter(entry => entry.tick == @current.now)
  @alarms = latest.map(entry => entry.event).filter(needs_a_decision)
  if @is_alarmed { @is_running = false }
}

fn needs_a_decision(event: Event) -> Bool {
  match event {
    // A delivery is only worth stopping for if there's a disk to use it on.
    :spare_arrived => @current.array.disks.any(disk => disk is :dead | :clicking)

    // A file goes by how it stands when the tick is over, which is in `new_losses`.
    :file_became(..) => false
    else => event.is_alarm()
  }
}
