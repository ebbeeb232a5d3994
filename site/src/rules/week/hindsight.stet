// A lost file's post-mortem, which is the only way to see the week's private record of harms.
part of week

// The file's stripes that are unreadable and have no copy, and how each came to be so.
pub fn Week.post_mortem(self, file: catalog.OfficeFile) -> List<LostStripe> {
  claim every told in result {
    file.holds(told.at) and @tape.is_gone_for_good(@array.stripes, told.at)
  }

  claim every at in file.start..file.end {
    if @tape.is_gone_for_good(@array.stripes, at) {
      any told in result { told.at == at }
    }
  }

  // Until the week is over, it names no spot that a read hasn't found.
  claim if not @is_over() {
    every told in result {
      every piece in told.pieces {
        piece.cause != :bad_spot(none) and stripe.is_lost(@array.stripes[told.at].pieces[piece.bay])
      }
    }
  }

  // After the audit, its time of passing saving is the one on record.
  claim every told in result {
    if @is_over() and @is_just_read(told.at) {
      every moment: Int {
        (told.passed_saving <= moment) == @harms[told.at].was_short_by(moment)
      }
    }
  }

  var lost = List<LostStripe>()
  for at in file.start..file.end {
    if @tape.is_gone_for_good(@array.stripes, at) {
      lost.push(post_mortem.explain(at, @harms[at], @is_over()))
    }
  }

  lost
}
