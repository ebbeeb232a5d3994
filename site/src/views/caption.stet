// The line under the map. It explains whatever is pointed at, and otherwise gives the key.
import ../game
import ../rules/stripe { Bay }
import ./pointing
import ./wording

// The key stays in place under an explanation, so that the rack keeps its height.
pub view Caption() {
  <div class="caption">
    <Key/>
    match pointing.target {
      :nothing => {}
      :disk(bay) => <p class="explanation" role="status">{what_if(bay)}</p>
      :stripe(at) => <p class="explanation" role="status">{about_stripe(at)}</p>
    }
  </div>
}

fn what_if(bay: Bay) -> Text {
  if game.current.array.disks[bay] == :dead {
    offer = if game.current.can_replace_disk() { " Press it to replace it." } else { "" }
    return "Disk {bay + 1} is dead.{offer}"
  }

  warnings = wording.warnings_of(game.current.losses_without(bay), most: 5)
  if warnings.is_empty() {
    return "If disk {bay + 1} failed now, no more files would be unreadable, as far as anyone knows."
  }

  "If disk {bay + 1} failed now, {warnings.join(" ")}"
}

fn about_stripe(at: Int) -> Text {
  state = wording.stripe_state(game.stripes[at])
  "{wording.stripe_name(at)}: {state} {wording.last_read_text(game.current.last_read[at])}"
}

view Key() {
  <ul class="key" aria-label="Key">
    <li><span class="piece piece-sound"></span>"Read in the last day"</li>
    <li><span class="piece piece-sound stale"></span>"Not read lately"</li>
    <li><span class="piece piece-sound exposed"></span>"One failure from loss"</li>
    <li><span class="piece piece-bad_spot"></span>"Bad spot"</li>
    <li><span class="piece piece-missing"></span>"On a dead disk"</li>
    <li><span class="piece piece-blank"></span>"Not yet rebuilt"</li>
    <li><span class="tape tape-current"></span>"On tape"</li>
    <li><span class="tape tape-outdated"></span>"Outdated copy"</li>
    <li><span class="name name-on_tape">"Needs the tape"</span></li>
    <li><span class="name name-gone">"Lost for good"</span></li>
  </ul>
}
