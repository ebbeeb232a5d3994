// How the week went, once the closing audit has read everything.
import icons { Icon }
import widgets/dialog
import ../game
import ../rules/goals { Goal }
import ../rules/office
import ../rules/week { Week }
import ./week_chart { WeekChart }
import ./wording

table verdict(stars: Int) -> Str {
  3    => "Nobody noticed a thing."
  2    => "You got through it, mostly."
  1    => "Mr. Voss would like a word."
  else => "They're pricing the cloud."
}

pub view Report() {
  <dialog.Dialog class="broad" aria-labelledby="report-title" on.close={game.close()}>
    <div class="report">
      <h2 id="report-title">"Friday, 17:00. {verdict(goals.stars(game.current))}"</h2>
      <ul>
        for goal in Goal.all { <Outcome goal={goal}/> }
      </ul>
      if game.record.is_practice() {
        <p class="practice alert">
          "You went back {wording.times_text(game.record.times_gone_back)}, "
          "so this week was practice and doesn't change your best stars."
        </p>
      }
      <WeekChart/>
      <p class="audit">{audit_text(game.current)}</p>
      <footer class="sticky-footer">
        <button class="ghost" autofocus on.click={game.close()}>"Look at the array"</button>
        <button class="go-back" on.click={game.offer_to_go_back(game.current.now)}>
          "Go back"
        </button>
        <button on.click={game.start(game.record.scenario, game.record.number)}>
          "Same week again"
        </button>
        <button class="primary" on.click={game.open(:briefing)}>"Choose another week"</button>
      </footer>
    </div>
  </dialog.Dialog>
}

view Outcome(goal: Goal) {
  live is_met = goal.is_met(game.current)

  <li class.met={@is_met}>
    <Icon name={icons.star}/>
    <div>
      <b>
        {goal.label}
        <span class="sr-only">
          if @is_met { ": met" } else { ": missed" }
        </span>
      </b>
      <p class="detail"><Detail goal={goal} is_met={@is_met}/></p>
    </div>
  </li>
}

view Detail(goal: Goal, is_met: Bool) {
  match goal {
    :keep_files if is_met => "Every file is still there."
    :keep_files => <LostFiles/>
    :file_returns => "The staff filed {game.current.books.returns_filed()} of {office.returns_due}."
    :leave_safe if is_met => "Every remaining file would survive another failure."
    :leave_safe => "Still exposed: {wording.names_of(goals.files_exposed(game.current))}."
  }
}

view LostFiles() {
  live gone = goals.files_gone(game.current)

  "Lost:"
  for place, file in @gone {
    to_come = @gone.size - 1 - place
    if place > 0 and to_come == 0 { " and " } else { " " }
    <span class="lost-file">
      <button class="link" title="See why it was lost" on.click={game.open_post_mortem(file.id)}>
        {file.name}
      </button>
      if to_come == 0 { "." } else if to_come > 1 { "," }
    </span>
  }
}

fn audit_text(played: Week) -> Text {
  found = played.journal.count(entry => entry.event is :bad_spot_found(..))
  late = played.journal.count(entry => entry.event is :bad_spot_found(_, _, :audit))
  "{(found - late).with_noun("bad spot", "bad spots")} came to light during the week. "
    + "The closing audit read every stripe, and found {late} more."
}
