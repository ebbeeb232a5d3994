// A column for each stripe, grouped by file, with a row for each disk.
import icons { Icon }
import ../game
import ../rules/calendar
import ../rules/catalog { OfficeFile }
import ../rules/plan { Job }
import ../rules/stripe { bay_count }
import ./planner { icon_for }
import ./pointing
import ./wording

// The stripe that each job is about to do, for the jobs that are working now.
live heads = Job.all.filter_map(job => {
  shares = game.current.plan.during(calendar.shift_of(game.current.now)).shares_for(job)
  if shares == 0 or game.current.is_over() { return none }
  game.current.queue(job).first().map(at => (job, at))
})

pub view StripeMap() {
  <div class="map" on.pointerleave={pointing.point_at(:nothing)}>
    for file in catalog.files { <FileColumns file={file}/> }
  </div>
}

view FileColumns(file: OfficeFile) {
  live condition = game.current.condition_of(file)

  <div class="file" style.flex-grow={file.size()}>
    <span class="name name-{@condition.name}">{file.name}</span>
    for at in file.start..file.end { <Column at={at}/> }
  </div>
}

view Column(at: Int) {
  live shown = game.stripes[at]
  live protection = @shown.protection()
  live age = game.current.last_read[at].map(tick => game.current.now - tick)

  // The Tab key skips the map's 96 buttons, since the list of files opens the same dialog.
  <button
    class="plain column"
    tabindex="-1"
    aria-label={wording.stripe_name(at)}
    class.exposed={@protection == 0}
    class.unreadable={@shown.is_unreadable()}
    class.trusted={@age is some(ticks) and ticks < calendar.ticks_per_day}
    class.just-read={@age is some(ticks) and ticks < 2 and not game.current.is_over()}
    class.doomed={pointing.target is :disk(bay) and @shown.depends_on(bay)}
    class.pointed={pointing.target == :stripe(at)}
    data-stripe={at}
    on.pointerenter={pointing.point_at(:stripe(at))}
    on.click={game.open(:inspecting(at))}
  >
    <span class="protection">
      if @shown.is_unreadable() { "×" } else { "{@protection}" }
    </span>
    for bay in 0..bay_count { <span class="piece piece-{@shown.pieces[bay].name}"></span> }
    <span class="tape tape-{game.current.tape.backups[at].name}"></span>
    <span class="heads">
      for (job, head) in @heads key job {
        if head == at {
          <span class="head job-{job.name}"><Icon name={icon_for(job)}/></span>
        }
      }
    </span>
  </button>
}
