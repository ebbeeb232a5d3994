// Replacing a disk. Pulling one that still works is the classic way to lose an array, so that asks.
import widgets/dialog
import ../game
import ../rules/stripe { Bay }
import ../rules/week
import ./wording

pub fn begin(bay: Bay) {
  if game.current.is_over() { return }
  if game.current.array.disks[bay] == :dead and game.current.can_replace_disk() {
    game.make(:replace_disk(bay))
  } else {
    game.open(:pulling(bay))
  }
}

pub view PullDialog(bay: Bay) {
  <dialog.Dialog aria-labelledby="pull-title" on.close={game.close()}>
    if game.current.spare_due is some(due) {
      <h2 id="pull-title">"There's no spare disk"</h2>
      <p>"One is on order, and is due {wording.arrival_text(due)}."</p>
      <footer><button autofocus on.click={game.close()}>"Wait for it"</button></footer>
    } else {
      <Warning bay={bay}/>
    }
  </dialog.Dialog>
}

view Warning(bay: Bay) {
  live pieces = game.stripes.count(it => it.pieces[bay] == :sound)
  live warnings = wording.warnings_of(game.current.losses_without(bay))

  fn pull() {
    game.make(:replace_disk(bay))
    game.close()
  }

  <h2 id="pull-title">"Pull disk {bay + 1} while it still works?"</h2>
  <p>
    "The {@pieces.with_noun("piece", "pieces")} on it will have to be rebuilt. This uses your only spare, "
    "and the next takes {week.courier_hours} hours to come."
  </p>
  if waiting_text() is some(text) { <p>{text}</p> }
  if @warnings.is_empty() {
    <p class="alert">
      "No file is known to depend on it, but a hidden bad spot could change that."
    </p>
  }
  for warning in @warnings { <p class="alert danger">{warning}</p> }
  <footer>
    <button autofocus on.click={game.close()}>"Leave it in"</button>
    <button class="danger" on.click={pull()}>"Pull it"</button>
  </footer>
}

// Says which dead disks could have had the spare, if any.
fn waiting_text() -> Text? {
  var dead = List<Text>()
  for bay, disk in game.current.array.disks {
    if disk == :dead { dead.push("{bay + 1}") }
  }

  match dead.size {
    0 => none
    1 => "Disk {dead[0]} is dead, and is waiting for that spare."
    else => "Disks {wording.list_of(dead)} are dead, and are waiting for that spare."
  }
}
