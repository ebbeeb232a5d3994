// Which files are in danger, going by what's known of their stripes.
import ./catalog { OfficeFile }
import ./stripe { Bay, Stripe, bay_count }

// The worst comes first.
pub type Standing = unreadable | at_risk | weakened | whole

// A file is as safe as its weakest stripe.
pub fn standing(stripes: [Stripe]) -> Standing {
  claim (result == :unreadable) == stripes.any(it => it.is_unreadable())
  claim (result == :at_risk) == is_one_failure_from_loss(stripes)
  claim (result == :whole) == stripes.all(it => it.lost_count() == 0)

  if stripes.any(it => it.is_unreadable()) { return :unreadable }
  if stripes.any(it => it.protection() == 0) { return :at_risk }
  if stripes.any(it => it.lost_count() > 0) { :weakened } else { :whole }
}

// The file can be read now, and there's a disk without which it couldn't be.
spec fn is_one_failure_from_loss(stripes: [Stripe]) -> Bool {
  not stripes.any(it => it.is_unreadable()) and any subject in stripes {
    any bay in 0..bay_count { subject.depends_on(bay) }
  }
}

pub fn files_at_risk(files: [OfficeFile], stripes: [Stripe]) -> List<OfficeFile> {
  require every file in files { file.end <= stripes.size }
  claim every file in result {
    files.has(file) and is_one_failure_from_loss(file.stripes_in(stripes))
  }

  claim every file in files {
    if is_one_failure_from_loss(file.stripes_in(stripes)) { result.has(file) }
  }

  var found = List<OfficeFile>()
  for file in files {
    if standing(file.stripes_in(stripes)) == :at_risk { found.push(file) }
  }

  found
}

// The bays whose disk is all that keeps one of these stripes readable.
pub fn fatal_bays(stripes: [Stripe]) -> List<Bay> {
  claim every bay in 0..bay_count { result.has(bay) == stripes.any(it => it.depends_on(bay)) }

  var bays = List<Bay>()
  for bay in 0..bay_count {
    if stripes.any(it => it.depends_on(bay)) { bays.push(bay) }
  }

  bays
}

// The files that would have one more unreadable stripe if this bay's disk went. A file that's
// already unreadable counts too, since the next stripe to go may be one that isn't on tape.
pub fn files_depending_on(bay: Bay, files: [OfficeFile], stripes: [Stripe]) -> List<OfficeFile> {
  files.filter(file => file.stripes_in(stripes).any(it => it.depends_on(bay)))
}
