// A slow, plain model of the week, written from the README's rules. It shares no rule with the real
// code, so that one slip can't change both.
import ./array { Disk }
import ./catalog
import ./file_state { Fate }
import ./harm { Exit, Finding }
import ./journal { Event, Reader }
import ./post_mortem { Cause, LostPiece, LostStripe }
import ./scenario { Cue, Happening, Setup }
import ./stripe { Bay, Stripe }
import ./tape { Backup }

pub type Cell = unused | good | hidden | bad | missing | blank

pub data PlainStripe {
  cells: List<Cell>,
  backup: Backup,
  is_pinned: Bool = false,
  is_hurried: Bool = false,
  read_at: Int? = none,
}

pub data PlainWeek {
  now: Int = 0,
  disks: [Disk; 8],
  stripes: List<PlainStripe>,
  script: List<Cue>,
  spare_due: Int? = none,
  efforts: [Int; 3] = [0; 3],
  checks_made: Int = 0,
  outdated_restores: Int = 0,
  // This leaves out what became of files, and the end of a disk's rebuild.
  log: List<(Int, Event)>,
  // For each stripe, all that has struck its pieces since each was last written, oldest first.
  blows: List<List<LostPiece>>,
  // For each stripe, when it first had fewer than four good pieces, and when that was first known.
  first_short: List<Int?> = List.filled(catalog.stripe_count, none),
  first_declared: List<Int?> = List.filled(catalog.stripe_count, none),
}

// The jobs are numbered in the order in which they run.
const rebuild = 0
const check = 1
const backup = 2
const costs = [14, 4, 12]

// A real stripe's pieces, with the hidden spots that a read of a copy of it would find.
pub fn cells_of(real: Stripe) -> List<Cell> {
  var probed = real
  probed.read()
  List.filled_by(8, bay => match real.pieces[bay] {
    :unused => Cell.unused
    :sound => if probed.pieces[bay] == :sound { Cell.good } else { Cell.hidden }
    :bad_spot => Cell.bad
    :missing => Cell.missing
    :blank => Cell.blank
  })
}

pub fn PlainWeek.new(setup: Setup) -> PlainWeek {
  PlainWeek {
    disks: setup.array.disks,
    stripes: List.filled_by(catalog.stripe_count, at => PlainStripe {
      cells: cells_of(setup.array.stripes[at]),
      backup: setup.tape.backups[at],
    }),
    script: setup.script,
    log: [(0, :disk_failed(setup.dead_bay))],
    blows: setup.array.stripes.map(it => first_blows(cells_of(it))),
  }
}

fn first_blows(cells: [Cell]) -> List<LostPiece> {
  var blows = List<LostPiece>()
  for bay, cell in cells {
    if cell == :hidden {
      blows.push(LostPiece { bay, tick: -1, cause: :bad_spot(none) })
    }

    if cell == :missing {
      blows.push(LostPiece { bay, tick: 0, cause: :disk(:failed) })
    }
  }

  blows
}

// The pieces that the console believes in.
fn PlainStripe.left(self) -> Int { @cells.count(cell => cell is :good | :hidden) }

fn PlainStripe.can_be_restored(self) -> Bool {
  @left() < 4 and @backup != :absent and @cells.count(cell => cell is not :unused | :missing) >= 4
}

fn PlainStripe.rewrite(edit self) {
  for edit cell in @cells {
    if cell is :bad | :blank { cell = :good }
  }
}

fn fate_among(stripes: [PlainStripe]) -> Fate {
  short = stripes.filter(it => it.left() < 4)
  if short.is_empty() { return :readable }
  if short.any(it => it.backup == :absent) { :gone } else { :on_tape }
}

pub fn PlainWeek.fate_of(self, file: catalog.OfficeFile) -> Fate {
  fate_among(@stripes[file.start..file.end])
}

// This kills each disk in turn, to see whether the file would be any the worse.
pub fn PlainWeek.is_at_risk(self, file: catalog.OfficeFile) -> Bool {
  fate = @fate_of(file)
  for bay in 0..8 {
    var stripes: List<PlainStripe> = copy @stripes[file.start..file.end]
    for edit each_stripe in stripes { each_stripe.cells[bay] = :missing }
    if fate_among(stripes) != fate { return true }
  }

  false
}

pub fn PlainWeek.pin(edit self, file: catalog.OfficeFile, is_pinned: Bool) {
  for at in file.start..file.end { @stripes[at].is_pinned = is_pinned }
}

pub fn PlainWeek.hurry(edit self, file: catalog.OfficeFile, is_hurried: Bool) {
  for at in file.start..file.end { @stripes[at].is_hurried = is_hurried }
}

// The stripes that can be repaired, in the usual order. Then each hurried one moves up a place at a
// time, until the one ahead of it is hurried too, or has fewer pieces left.
pub fn PlainWeek.repairs(self) -> List<Int> {
  var line = List
    .filled_by(@stripes.size, at => at)
    .filter(
      at => @stripes[at].left() >= 4 and @stripes[at].cells.any(cell => cell is :bad | :blank)
    )
    .sorted_by(at => (@stripes[at].left(), at))

  for start in 0..line.size {
    for place in reverse 1..=start {
      (ahead, moving) = (line[place - 1], line[place])
      if not @stripes[moving].is_hurried or @stripes[ahead].is_hurried { break }
      if @stripes[ahead].left() < @stripes[moving].left() { break }
      line.swap(place - 1, place)
    }
  }

  line
}

pub fn PlainWeek.replace_disk(edit self, bay: Bay) {
  if @spare_due is not none { return }
  @spare_due = @now + 26 * 6
  @swap_out(bay, :replacement, :blank, :pulled)
  @log.push((@now, :disk_replaced(bay)))
  @note_times()
}

fn PlainWeek.swap_out(edit self, bay: Bay, disk: Disk, left: Cell, exit: Exit) {
  @disks[bay] = disk
  for at in 0..@stripes.size {
    if @stripes[at].cells[bay] == :unused { continue }
    @stripes[at].cells[bay] = left
    @blows[at].push(LostPiece { bay, tick: @now, cause: :disk(exit) })
  }
}

fn PlainWeek.note_times(edit self) {
  for at, it in @stripes {
    good = it.cells.count(cell => cell == :good)
    if good < 4 and @first_short[at] is none { @first_short[at] = @now }
    if it.left() < 4 and @first_declared[at] is none { @first_declared[at] = @now }
  }
}

fn PlainWeek.read(edit self, at: Int, reader: Reader) {
  @stripes[at].read_at = @now
  for bay in 0..8 {
    if @stripes[at].cells[bay] != :hidden { continue }
    @stripes[at].cells[bay] = :bad
    @log.push((@now, :bad_spot_found(at, bay, reader)))
    for edit blow in @blows[at] {
      if blow.bay == bay { blow.cause = :bad_spot(Finding { reader, tick: @now }) }
    }
  }
}

fn PlainWeek.next_for(self, job: Int) -> Int? {
  if job == check { return @checks_made % @stripes.size }
  if job == rebuild { return @repairs().first() }

  positions = List.filled_by(@stripes.size, at => at)
  restores = positions.filter(at => @stripes[at].can_be_restored())
  copies = positions.filter(at => @stripes[at].left() >= 4 and @stripes[at].backup != :current)
  waiting = if restores.is_empty() { copies } else { restores }
  waiting.min_by(at => {
    it = @stripes[at]
    (not it.is_pinned, it.backup != :absent, it.backup == :current, it.left(), at)
  })
}

fn PlainWeek.work_on(edit self, job: Int, at: Int) {
  @read(at, [Reader.rebuild, :check, :backup][job])
  if job == check { @checks_made += 1 }
  if job == rebuild and @stripes[at].left() >= 4 { @stripes[at].rewrite() }
  if job == backup and @stripes[at].can_be_restored() {
    if @stripes[at].backup == :outdated { @outdated_restores += 1 }
    @stripes[at].rewrite()
  }

  if job == backup and @stripes[at].left() >= 4 { @stripes[at].backup = :current }
  cells = @stripes[at].cells
  @blows[at].retain(blow => cells[blow.bay] != :good)
}

fn PlainWeek.undergo(edit self, happening: Happening) {
  match happening {
    :bad_spot(at, bay) => if @disks[bay] != :replacement and @stripes[at].cells[bay] == :good {
      @stripes[at].cells[bay] = :hidden
      @blows[at].push(LostPiece { bay, tick: @now, cause: :bad_spot(none) })
    }
    :clicking(bay) => if @disks[bay] == :aging {
      @disks[bay] = :clicking
      @log.push((@now, :disk_clicking(bay)))
    }
    :failure(bay) => if @disks[bay] == :clicking {
      @swap_out(bay, :dead, :missing, :failed)
      @log.push((@now, :disk_failed(bay)))
    }
    :opened(at) => @read(at, :staff)
    :edited(at) => {
      @read(at, :staff)
      if @stripes[at].left() >= 4 and @stripes[at].backup == :current {
        @stripes[at].backup = :outdated
      }
    }
  }
}

// Takes the tenths that the plan has for each job, and returns those that the staff were left.
pub fn PlainWeek.advance(edit self, planned: [Int]) -> Int {
  given = List.filled_by(3, job => if @next_for(job) is none { 0 } else { planned[job] })
  @now += 1
  for job in [rebuild, check, backup] {
    @efforts[job] += given[job]
    while @efforts[job] >= costs[job] and @next_for(job) is some(at) {
      @efforts[job] -= costs[job]
      @work_on(job, at)
    }

    if @next_for(job) is none { @efforts[job] = 0 }
  }

  for cue in @script.filter(it => it.tick == @now) { @undergo(cue.happening) }
  if @spare_due == @now {
    @spare_due = none
    @log.push((@now, :spare_arrived))
  }

  // Friday at five is 105 hours after Monday at eight.
  if @now == 105 * 6 {
    for at in 0..@stripes.size { @read(at, :audit) }
  }

  @note_times()
  10 - given.sum()
}

// Once the week is over, the time of passing saving is the one that was noted when it happened, and
// owes nothing to the list.
pub fn PlainWeek.post_mortem(self, file: catalog.OfficeFile) -> List<LostStripe> {
  is_over = @now == 105 * 6
  var lost = List<LostStripe>()
  for at in file.start..file.end {
    if @stripes[at].left() >= 4 or @stripes[at].backup != :absent { continue }
    told = @blows[at].filter(blow => is_over or blow.cause != Cause.bad_spot(none))
    pieces = [0, 1, 2, 3, 4, 5, 6, 7]
      .filter_map(bay => told.first_where(blow => blow.bay == bay))
      .sorted_by(blow => (blow.tick, blow.bay))

    var outnumbered = 0
    while pieces.count(it => it.tick <= outnumbered) <= file.spare { outnumbered += 1 }
    lost.push(LostStripe {
      at,
      pieces,
      passed_saving: if is_over { @first_short[at] else panic("it's short") } else { outnumbered },
      declared: @first_declared[at] else panic("it's unreadable"),
    })
  }

  lost
}

// What the forecast's rule has for one tick: the tenths that the staff are left, and the number of
// stripes that slow them.
pub data PlainOutlook { left_over: Int, slow_stripes: Int }

// Takes the tenths that the plan has for each job by day and by night, and looks at each tick
// that's left. The backup's stripes are only counted, since no copy or restore is to change
// anything.
pub fn PlainWeek.forecast(self, by_day: [Int], by_night: [Int]) -> List<PlainOutlook> {
  var stripes = @stripes, efforts = @efforts, outlooks = List<PlainOutlook>()
  var to_rebuild = @repairs()
  var to_copy =
    stripes.count(it => it.can_be_restored() or (it.left() >= 4 and it.backup != :current))
  for tick in @now..105 * 6 {
    clock = (8 * 60 + tick * 10) % (24 * 60)
    if tick > @now and [8, 10, 12, 14, 16, 18, 20].any(hour => hour * 60 == clock) { to_copy += 1 }
    planned = if 7 * 60 <= clock < 22 * 60 { by_day } else { by_night }
    has_work = [not to_rebuild.is_empty(), true, to_copy > 0]
    given = List.filled_by(3, job => if has_work[job] { planned[job] } else { 0 })
    outlooks.push(PlainOutlook {
      left_over: 10 - given.sum(),
      slow_stripes: stripes.count(it => it.cells.any(cell => cell is :bad | :missing | :blank)),
    })

    for job in [rebuild, backup] { efforts[job] += given[job] }
    while efforts[rebuild] >= costs[rebuild] and not to_rebuild.is_empty() {
      efforts[rebuild] -= costs[rebuild]
      stripes[to_rebuild.remove(0)].rewrite()
    }

    while efforts[backup] >= costs[backup] and to_copy > 0 {
      efforts[backup] -= costs[backup]
      to_copy -= 1
    }

    if to_copy == 0 { efforts[backup] = 0 }
  }

  outlooks
}
