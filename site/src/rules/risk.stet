// Which files are in danger, going by what's known of their stripes.
import ./catalog { OfficeFile }
import ./stripe { Bay, Stripe, bay_count }

// The worst comes first.
pub type Standing = unreadable | at_risk | weakened | whole

// A file is as safe as its weakest stripe.
pub fn standing(stripes: [Stripe]) -> Standing {
  claim (result == :unreadable) == stripes.any(it => it.is_unreadable())
  claim (result == :at_risk) == is_one_failure_from_loss(stripes)
  claim (result == :whole) == stripes.all(it => it.lost_count() == 0)

  if stripes.any(it => it.is_unreadable()) { return :unreadable }
  if stripes.any(it => it.protection() == 0) { return :at_risk }
  if stripes.any(it => it.lost_count() > 0) { :weakened } else { :whole }
}

// The file can be read now, and there's a disk without which it couldn't be.
spec fn is_one_failure_from_loss(stripes: [Stripe]) -> Bool {
  not stripes.any(it => it.is_unreadable()) and any subject in stripes {
    any bay in 0..bay_count { subject.depends_on(bay) }
  }
}

// The ids only go up, as they do in the catalog, so no file comes twice.
spec fn is_in_order(files: [OfficeFile]) -> Bool {
  every later in 0..files.size {
    every earlier in 0..later { files[earlier].id < files[later].id }
  }
}

pub fn files_at_risk(files: [OfficeFile], stripes: [Stripe]) -> List<OfficeFile> {
  require every file in files { file.end <= stripes.size }
  claim every file in result {
    files.has(file) and is_one_failure_from_loss(stripes[file.start..file.end])
  }

  claim every file in files {
    if is_one_failure_from_loss(stripes[file.start..file.end]) { result.has(file) }
  }

  // No readable file that has a stripe with nothing to spare is left off.
  claim every file in files {
    held = stripes[file.start..file.end]
    if held.any(it => it.protection() == 0) and not held.any(it => it.is_unreadable()) {
      result.has(file)
    }
  }

  // The tally shows this list's size, so each file has to be in it just once.
  claim result.size == files.count(file => is_one_failure_from_loss(stripes[file.start..file.end]))
  claim if is_in_order(files) { is_in_order(result) }

  var found = List<OfficeFile>()
  for file in files {
    if standing(file.stripes_in(stripes)) == :at_risk { found.push(file) }
  }

  found
}

// The bays whose disk is all that keeps one of these stripes readable.
pub fn fatal_bays(stripes: [Stripe]) -> List<Bay> {
  claim every bay in 0..bay_count { result.has(bay) == stripes.any(it => it.depends_on(bay)) }

  var bays = List<Bay>()
  for bay in 0..bay_count {
    if stripes.any(it => it.depends_on(bay)) { bays.push(bay) }
  }

  bays
}

// The files that would have one more unreadable stripe if this bay's disk went. A file that's
// already unreadable counts too, since the next stripe to go may be one that isn't on tape.
pub fn files_depending_on(bay: Bay, files: [OfficeFile], stripes: [Stripe]) -> List<OfficeFile> {
  require every file in files { file.end <= stripes.size }
  claim every file in result { files.has(file) and rests_on(bay, file, stripes) }
  claim every file in files {
    if rests_on(bay, file, stripes) { result.has(file) }
  }

  claim if is_in_order(files) { is_in_order(result) }

  files.filter(file => file.stripes_in(stripes).any(it => it.depends_on(bay)))
}

// One of the file's stripes would become unreadable without this bay's disk. The claims of
// `DiskArray.lose_disk` and `replace_disk` say that this is what `depends_on` foretells.
spec fn rests_on(bay: Bay, file: OfficeFile, stripes: [Stripe]) -> Bool {
  any subject in stripes[file.start..file.end] { subject.depends_on(bay) }
}
