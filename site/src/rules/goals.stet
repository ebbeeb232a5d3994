// The three things that the week is judged by.
import ./catalog
import ./office
import ./risk
import ./week { Week }

pub table Goal | label: Str {
  keep_files   | "Lose no file for good"
  file_returns | "File every return by the deadline"
  leave_safe   | "Leave no file at risk or waiting for the tape"
}

pub fn files_gone(played: Week) -> List<catalog.OfficeFile> {
  catalog.files.filter(file => played.fates[file.id] == :gone)
}

// These can still be saved, but they're one failure from loss or waiting for the tape.
pub fn files_exposed(played: Week) -> List<catalog.OfficeFile> {
  risk.files_at_risk(catalog.files, played.array.stripes)
    + catalog.files.filter(file => played.fates[file.id] == :on_tape)
}

pub fn Goal.is_met(self, played: Week) -> Bool {
  match self {
    :keep_files => files_gone(played).is_empty()
    :file_returns => played.books.returns_filed() >= office.returns_due
    :leave_safe => files_exposed(played).is_empty()
  }
}

pub fn stars(played: Week) -> Int { Goal.all.count(goal => goal.is_met(played)) }
