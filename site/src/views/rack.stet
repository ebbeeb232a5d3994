// The server itself: a caddy for each disk, and beside them the map of what they hold.
import ../game
import ../rules/array { Disk }
import ../rules/stripe { Bay, bay_count }
import ./stripe_map { StripeMap }

pub view Rack() {
  <section class="rack dark" aria-label="The disk array">
    <div class="bays">
      <p class="plate">"LEDGER-01" <small>"in service since 2014"</small></p>
      <p class="row-name">"Can still lose"</p>
      for bay in 0..bay_count { <Caddy bay={bay}/> }
      <p class="row-name">"On tape"</p>
    </div>
    <StripeMap/>
  </section>
}

view Caddy(bay: Bay) {
  live disk = game.current.array.disks[bay]
  live held = game.stripes.count(it => it.pieces[bay] != :unused)
  live blank = game.stripes.count(it => it.pieces[bay] == :blank)

  <button
    class="plain caddy disk-{@disk.name}"
    class.filling={@blank > 0}
    aria-label="Replace disk {bay + 1}"
    on.click={game.make(:replace_disk(bay))}
  >
    <b>{bay + 1}</b>
    <span class="condition">{condition(@disk, @held - @blank, @held)}</span>
    <span class="lamp"></span>
  </button>
}

fn condition(disk: Disk, rebuilt: Int, held: Int) -> Text {
  match disk {
    :aging => "Aging"
    :clicking => "Clicking"
    :dead => "Dead"
    :replacement if rebuilt < held => "New, {rebuilt} of {held}"
    :replacement => "New"
  }
}
