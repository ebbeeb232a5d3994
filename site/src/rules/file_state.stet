// How a file stands. Its fate says whether it can be read, and is what the week declares and logs.
// Its condition is what the console shows, and also says how safe a readable file is.
import ./catalog { OfficeFile }
import ./stripe { Stripe, bay_count }
import ./tape { Tape }

// Whether a file can be read, and if not, whether the tape can bring it back.
pub type Fate = readable | on_tape | gone

// A file is readable if all of its stripes are, and gone if one that isn't has no copy.
pub spec fn is_fate(fate: Fate, file: OfficeFile, stripes: [Stripe], copies: Tape) -> Bool {
  file.end <= stripes.size
    and file.end <= copies.backups.size
    and (fate == :readable)
      == (every at in file.start..file.end { not stripes[at].is_unreadable() })
    and (fate == :gone) == any at in file.start..file.end {
      stripes[at].is_unreadable() and copies.backups[at] == :absent
    }
}

pub fn fate_of(file: OfficeFile, stripes: [Stripe], copies: Tape) -> Fate {
  require file.end <= stripes.size and file.end <= copies.backups.size
  claim is_fate(result, file, stripes, copies)

  var fate = Fate.readable
  for at in file.start..file.end {
    if copies.is_gone_for_good(stripes, at) { return :gone }
    if stripes[at].is_unreadable() { fate = :on_tape }
  }

  fate
}

// The worst comes first. The first two are fates, and the other three are all `:readable`.
//
// So `:at_risk` is narrower than `risk.files_at_risk`. That list also has a file that's `:on_tape`,
// if one more failure would lose it for good.
pub table Condition | label: Str {
  gone              | "Lost for good"
  on_tape           | "Needs the tape"
  at_risk           | "At risk"
  weakened          | "Weakened"
  whole             | "Whole"
}

// A file is as safe as its weakest stripe.
pub fn condition_of(file: OfficeFile, stripes: [Stripe], copies: Tape) -> Condition {
  require file.end <= stripes.size and file.end <= copies.backups.size
  claim (result == :gone) == is_fate(:gone, file, stripes, copies)
  claim (result is :gone | :on_tape) == file.stripes_in(stripes).any(it => it.is_unreadable())
  claim (result == :at_risk) == is_one_failure_from_loss(file.stripes_in(stripes))
  claim (result == :whole) == file.stripes_in(stripes).all(it => it.lost_count() == 0)

  held = file.stripes_in(stripes)
  match fate_of(file, stripes, copies) {
    :gone => :gone
    :on_tape => :on_tape
    :readable if held.any(it => it.protection() == 0) => :at_risk
    :readable if held.any(it => it.lost_count() > 0) => :weakened
    :readable => :whole
  }
}

// The file can be read now, and there's a disk without which it couldn't be.
spec fn is_one_failure_from_loss(stripes: [Stripe]) -> Bool {
  not stripes.any(it => it.is_unreadable()) and any subject in stripes {
    any bay in 0..bay_count { subject.depends_on(bay) }
  }
}
