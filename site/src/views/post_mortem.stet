// Why a file was lost for good, a stripe at a time.
import widgets/dialog
import ../game
import ../rules/catalog { OfficeFile }
import ../rules/harm
import ../rules/post_mortem { LostPiece, LostStripe }
import ../rules/stripe { data_pieces }
import ./wording { time_of }

pub view PostMortem(file: OfficeFile) {
  live stripes = game.current.post_mortem(file)

  <dialog.Dialog class="broad" aria-labelledby="post-mortem-title" on.close={game.close()}>
    <div class="post-mortem">
      <header>
        <h2 id="post-mortem-title" tabindex="-1" autofocus>"Post-mortem: {file.name}"</h2>
        <p class="muted">
          "Each of its stripes has {data_pieces + file.spare} pieces, and can spare {file.spare}. "
          if @stripes.size == 1 { "This one" } else { "These" }
          " lost more than that, with no copy on tape."
        </p>
      </header>
      for lost in @stripes {
        <Story lost={lost} number={file.stripe_number(lost.at)}/>
      }
      <footer class="sticky-footer">
        <button
          class="primary"
          on.click={game.offer_to_go_back(post_mortem.time_to_try_again(@stripes))}
        >
          "Try again"
        </button>
        <button on.click={game.close()}>"Close"</button>
      </footer>
    </div>
  </dialog.Dialog>
}

view Story(lost: LostStripe, number: Int) {
  <section>
    <h3>"Stripe {number}"</h3>
    <ol>
      for piece in lost.pieces {
        <li class.fatal-blow={piece.tick == lost.passed_saving}>{cause_text(piece)}</li>
      }
    </ol>
    <p class="verdict">
      "It passed saving on " <b>{time_of(lost.passed_saving)}</b>
      ", and was declared unreadable on {time_of(lost.declared)}."
      if not game.current.is_over() { " It may have been past saving sooner." }
    </p>
  </section>
}

fn cause_text(piece: LostPiece) -> Text {
  disk = piece.bay + 1
  when = if piece.tick == harm.before_monday { "before Monday" } else { time_of(piece.tick) }
  match piece.cause {
    :disk(:failed) => "Disk {disk} failed on {when}."
    :disk(:pulled) => "You pulled disk {disk} on {when}."
    :bad_spot(none) => "A bad spot on disk {disk} from {when}, never found."
    :bad_spot(some(finding)) => {
      finder = finding.reader.label.lower_ascii()
      "A bad spot on disk {disk} from {when}, found by {finder} on {time_of(finding.tick)}."
    }
  }
}
