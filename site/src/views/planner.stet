// The sliders that share the array's time among the three jobs and the staff.
import icons { Icon }
import ../game
import ../rules/calendar { Shift }
import ../rules/plan { Job, Shares, all_shares }
import ../rules/week { Week }
import ./slider { Slider }

pub fn icon_for(job: Job) -> icons.Drawing {
  match job {
    :rebuild => icons.wrench
    :check => icons.search
    :backup => icons.cassette_tape
  }
}

pub view Planner() {
  <section class="panel planner" aria-labelledby="plan-title">
    <h2 id="plan-title">"Share the array's time"</h2>
    <div class="pair">
      for shift in Shift.all { <ShiftSummary shift={shift}/> }
    </div>
    for job in Job.all { <JobControls job={job}/> }
  </section>
}

// The bar shows what's really used, so an idle job's share is drawn as the staff's.
view ShiftSummary(shift: Shift) {
  live split = game.current.split_in_use(shift)
  live left = @split.left_over() * 10

  <div class="shift shift-{shift.name}" class.now={calendar.shift_of(game.current.now) == shift}>
    <p><b>{shift.label}</b> <small>{shift.hours}</small></p>
    <div class="bar">
      for job in Job.all {
        <span class="job-{job.name}" style.width="{@split.shares_for(job) * 10}%"></span>
      }
    </div>
    <p class="left-over">
      if shift == :day { "{@left}% left for the staff" } else { "{@left}% unused" }
    </p>
  </div>
}

view JobControls(job: Job) {
  <div class="job job-{job.name}">
    <p>
      <Icon name={icon_for(job)}/>
      <b>{job.label}</b>
      <small class="outlook">{outlook(game.current, job)}</small>
    </p>
    <div class="pair">
      for shift in Shift.all { <ShareSlider job={job} shift={shift}/> }
    </div>
  </div>
}

view ShareSlider(job: Job, shift: Shift) {
  live shares = game.current.plan.during(shift).shares_for(job)

  <div class="slider">
    <Slider
      max={all_shares}
      aria-label="{job.label}, {shift.label.lower_ascii()}"
      aria-valuetext="{@shares * 10}%"
      disabled={game.current.is_over()}
      position={@shares}
      on.slide={game.make(:give(shift, job, value))}
    />
    <span class="percent">"{@shares * 10}%"</span>
  </div>
}

fn outlook(played: Week, job: Job) -> Text {
  waiting = played.queue(job).size
  if waiting == 0 { return "nothing to do for now" }
  work = if job == :check { "a full pass" } else { waiting.with_noun("stripe", "stripes") }
  if not played.plan.has_time_for(job, played.now) { return "{work}, not running" }

  finish = played.finish_time(job) else return "{work}, not done by the deadline"
  "{work}, done by {calendar.stamp(finish)}"
}
