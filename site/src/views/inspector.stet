// A close look at one file, a stripe at a time.
import widgets/dialog
import widgets/tabs
import ../game
import ../rules/catalog
import ../rules/stripe { Piece }
import ../rules/tape { Backup }
import ./condition_badge { ConditionBadge }
import ./sums { Card }
import ./wording

table piece_text(piece: Piece) -> Str {
  :sound or :unused => "sound"
  :bad_spot         => "bad spot"
  :missing          => "disk is dead"
  :blank            => "not rebuilt"
}

table backup_text(backup: Backup) -> Str {
  :absent   => "There's no copy on tape."
  :outdated => "The copy on tape is outdated, so restoring it would cost the staff a return's work."
  :current  => "The copy on tape is up to date."
}

pub view Inspector(at: Int) {
  live file = catalog.file_of(at)
  live positions = List.filled_by(@file.size(), step => @file.start + step)

  <dialog.Dialog class="broad" aria-labelledby="file-title" on.close={game.close()}>
    <div class="inspector">
      <header>
        <h2 id="file-title">{@file.name}</h2>
        <ConditionBadge condition={game.current.condition_of(@file)}/>
        <p class="muted">{@file.about}</p>
      </header>
      <tabs.Tabs
        id="stripes"
        aria-label="Stripes"
        items={@positions}
        selected={at}
        on.select={game.open(:inspecting(value))}
      >
        view label(position) {
          <span
            class.warning={game.stripes[position].protection() == 0}
            class.danger={game.stripes[position].is_unreadable()}
          >
            "Stripe {@file.stripe_number(position)}"
          </span>
        }
      </tabs.Tabs>
      <tabs.Panel id="stripes" class="stripe"><StripeDetail at={at}/></tabs.Panel>
      <footer>
        if game.current.fates[@file.id] == :gone {
          <button class="primary" on.click={game.open_post_mortem(@file.id)}>"Post-mortem"</button>
        }
        <button autofocus on.click={game.close()}>"Close"</button>
      </footer>
    </div>
  </dialog.Dialog>
}

view StripeDetail(at: Int) {
  live shown = game.stripes[at]

  <p class="state"><b>{wording.stripe_state(@shown)}</b></p>
  <ul class="cards dark">
    for card in sums.cards(@shown, at) { <PieceCard card={card}/> }
  </ul>
  <p class="muted">
    "The spare pieces work like a ledger's totals. The first is A + B + C + D, and "
    if @shown.spare == 2 {
      "the second is A + 2B + 3C + 4D."
    } else {
      "this old file has no second."
    }
  </p>
  <ol class="working">
    for place, step in sums.working(sums.remains_at(@shown, at)) key place { <li>{step}</li> }
  </ol>
  <p class="copies">
    "{wording.last_read_text(game.current.last_read[at])} {backup_text(game.current.tape.backups[at])}"
  </p>
}

view PieceCard(card: Card) {
  <li>
    <span class="role">{card.role}</span>
    <span class="piece piece-{card.piece.name}">
      <b>
        if card.value is some(value) { "{value}" } else { "?" }
      </b>
    </span>
    <small>"Disk {card.bay + 1}" <br/> {piece_text(card.piece)}</small>
  </li>
}
