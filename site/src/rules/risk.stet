// Which files are in danger, going by what's known of their stripes and what the tape holds.
import ./catalog { OfficeFile }
import ./file_state { Fate }
import ./stripe { Bay, Stripe, bay_count }
import ./tape { Tape }

// The ids only go up, as they do in the catalog, so no file comes twice.
spec fn is_in_order(files: [OfficeFile]) -> Bool {
  every later in 0..files.size {
    every earlier in 0..later { files[earlier].id < files[later].id }
  }
}

// Losing this bay's disk would make the file unreadable, or would lose it for good if it's waiting
// for the tape.
pub spec fn is_fatal(bay: Bay, file: OfficeFile, stripes: [Stripe], copies: Tape) -> Bool {
  is_readable = file_state.is_fate(:readable, file, stripes, copies)
  is_on_tape = file_state.is_fate(:on_tape, file, stripes, copies)
  (is_readable or is_on_tape) and any at in file.start..file.end {
    stripes[at].depends_on(bay) and (is_readable or copies.backups[at] == :absent)
  }
}

spec fn is_at_risk(file: OfficeFile, stripes: [Stripe], copies: Tape) -> Bool {
  any bay in 0..bay_count { is_fatal(bay, file, stripes, copies) }
}

// The files that one disk's failure would leave worse off. That's each whose condition is
// `:at_risk`, and also any `:on_tape` that could still be lost for good.
pub fn files_at_risk(files: [OfficeFile], stripes: [Stripe], copies: Tape) -> List<OfficeFile> {
  require every file in files { file.end <= stripes.size and file.end <= copies.backups.size }
  claim every file in result { files.has(file) and is_at_risk(file, stripes, copies) }
  claim every file in files {
    every bay in 0..bay_count {
      if is_fatal(bay, file, stripes, copies) { result.has(file) }
    }
  }

  // No readable file that has a stripe with nothing to spare is left off.
  claim every file in files {
    held = stripes[file.start..file.end]
    if held.any(it => it.protection() == 0) and not held.any(it => it.is_unreadable()) {
      result.has(file)
    }
  }

  // The tally shows this list's size, so each file has to be in it just once.
  claim result.size == files.count(file => is_at_risk(file, stripes, copies))
  claim if is_in_order(files) { is_in_order(result) }

  var found = List<OfficeFile>()
  for file in files {
    if not fatal_bays(file, stripes, copies).is_empty() { found.push(file) }
  }

  found
}

// The list and the condition differ only over a file that needs the tape.
pub proof fn listed_is_wider(file: OfficeFile, stripes: [Stripe], copies: Tape) {
  require file.end <= stripes.size and file.end <= copies.backups.size

  spec condition = file_state.condition_of(file, stripes, copies)
  claim if condition != :on_tape { is_at_risk(file, stripes, copies) == (condition == :at_risk) }
}

// The bays whose disk is all that keeps the file readable, or keeps it from being lost for good.
pub fn fatal_bays(file: OfficeFile, stripes: [Stripe], copies: Tape) -> List<Bay> {
  require file.end <= stripes.size and file.end <= copies.backups.size
  claim every bay in 0..bay_count { result.has(bay) == is_fatal(bay, file, stripes, copies) }

  fate = file_state.fate_of(file, stripes, copies)
  if fate == :gone { return [] }
  var bays = List<Bay>()
  for bay in 0..bay_count {
    invariant every other in 0..bay_count {
      bays.has(other) == (other < bay and is_fatal(other, file, stripes, copies))
    }

    for at in file.start..file.end {
      invariant every earlier in file.start..at {
        not (stripes[earlier].depends_on(bay)
          and (fate == :readable or copies.backups[earlier] == :absent))
      }

      // Once a file is waiting for the tape, only a stripe with no copy can make matters worse.
      if stripes[at].depends_on(bay) and (fate == :readable or copies.backups[at] == :absent) {
        bays.push(bay)
        break
      }
    }
  }

  bays
}

// A disk can't change the fate of a file for which it isn't fatal, and does change the others'.
pub proof fn fatal_means_fatal(
  bay: Bay,
  file: OfficeFile,
  after: [Stripe],
  before: [Stripe],
  copies: Tape,
  was: Fate,
  fate: Fate,
) {
  require file_state.is_fate(was, file, before, copies)
    and file_state.is_fate(fate, file, after, copies)
  require every at in file.start..file.end {
    after[at].is_unreadable() == (before[at].is_unreadable() or before[at].depends_on(bay))
  }

  claim (fate != was) == is_fatal(bay, file, before, copies)
}
