// The server itself: a caddy for each disk, and beside them the map of what they hold.
import ../game
import ../rules/array { Disk }
import ../rules/stripe { Bay, bay_count }
import ./caption { Caption }
import ./pointing
import ./pulling
import ./stripe_map { StripeMap }
import ./wording

pub view Rack() {
  <section class="rack dark" aria-label="The disk array">
    <div class="bays">
      <p class="plate">"LEDGER-01" <small>"in service since 2014"</small></p>
      <p class="row-name">"Can still lose"</p>
      for bay in 0..bay_count { <Caddy bay={bay}/> }
      <p class="row-name">"On tape"</p>
    </div>
    <StripeMap/>
    <p class="shelf">
      if game.current.spare_due is some(due) {
        "Next spare: {wording.arrival_text(due)}"
      } else {
        "One spare on the shelf"
      }
      <span class="narrow-only">"Swipe the map for more →"</span>
    </p>
    <Caption/>
  </section>
}

view Caddy(bay: Bay) {
  live disk = game.current.array.disks[bay]
  live held = game.stripes.count(it => it.pieces[bay] != :unused)
  live blank = game.stripes.count(it => it.pieces[bay] == :blank)
  live state = condition(@disk, @held - @blank, @held)

  <button
    class="plain caddy disk-{@disk.name}"
    class.filling={@blank > 0}
    aria-label="Disk {bay + 1}: {@state}"
    on.click={pulling.begin(bay)}
    on.pointerenter={pointing.point_at(:disk(bay))}
    on.pointerleave={pointing.point_at(:nothing)}
    on.focus={pointing.point_at(:disk(bay))}
    on.blur={pointing.point_at(:nothing)}
  >
    <b>{bay + 1}</b>
    <span class="condition">{@state}</span>
    <span class="lamp"></span>
  </button>
}

fn condition(disk: Disk, rebuilt: Int, held: Int) -> Text {
  match disk {
    :aging => "Aging"
    :clicking => "Clicking"
    :dead => "Dead"
    :replacement if rebuilt < held => "New, {rebuilt} of {held}"
    :replacement => "New"
  }
}
