// The three things that the week is judged by.
import ./catalog
import ./office
import ./week { Week }

pub table Goal | label: Str {
  keep_files   | "Lose no file for good"
  file_returns | "File every return by the deadline"
  leave_safe   | "Leave no file at risk or waiting for the tape"
}

pub data Score { at_risk: Int, lost: Int, returns: Int }

pub fn score(played: Week) -> Score {
  Score {
    at_risk: played.files_at_risk().size,
    lost: files_gone(played).size,
    returns: played.books.returns_filed(),
  }
}

pub fn files_gone(played: Week) -> List<catalog.OfficeFile> {
  catalog.files.filter(file => played.fates[file.id] == :gone)
}

// These can still be saved, but they're one failure from loss or waiting for the tape.
pub fn files_exposed(played: Week) -> List<catalog.OfficeFile> {
  at_risk = played.files_at_risk()
  catalog.files.filter(file => at_risk.has(file) or played.fates[file.id] == :on_tape)
}

pub fn Goal.is_met(self, played: Week) -> Bool {
  claim if self == :keep_files and played.declares_truly() {
    result == every file in catalog.files { not has_lost_stripe(file, played) }
  }

  match self {
    :keep_files => files_gone(played).is_empty()
    :file_returns => played.books.returns_filed() >= office.returns_due
    :leave_safe => files_exposed(played).is_empty()
  }
}

spec fn has_lost_stripe(file: catalog.OfficeFile, played: Week) -> Bool {
  any at in file.start..file.end {
    played.array.stripes[at].is_unreadable() and played.tape.backups[at] == :absent
  }
}

// Nobody is told that the files are kept and safe while one more failure could take any of them.
pub proof fn safe_means_safe(played: Week) {
  require played.declares_truly()
  claim if Goal.keep_files.is_met(played) and Goal.leave_safe.is_met(played) {
    every file in catalog.files {
      every at in file.start..file.end { played.array.stripes[at].protection() > 0 }
    }
  }

  proof catalog.files_lie_end_to_end()
}

pub fn stars(played: Week) -> Int { Goal.all.count(goal => goal.is_met(played)) }
