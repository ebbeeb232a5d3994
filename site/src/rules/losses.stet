// Files that have been lost, or would be, in the two groups that the console keeps apart.
import ./catalog { OfficeFile }
import ./file_state { Fate }

pub data Losses { gone: List<OfficeFile> = [], on_tape: List<OfficeFile> = [] }

pub fn Losses.size(self) -> Int { @gone.size + @on_tape.size }

pub fn Losses.is_empty(self) -> Bool { @gone.is_empty() and @on_tape.is_empty() }

// Both lots of files. One that was waiting for the tape, and is then lost for good, changes groups.
pub fn Losses.followed_by(self, later: Losses) -> Losses {
  Losses {
    gone: catalog.files.filter(file => @gone.has(file) or later.gone.has(file)),
    on_tape: catalog.files.filter(file => {
      (@on_tape.has(file) or later.on_tape.has(file)) and not later.gone.has(file)
    }),
  }
}

// The files that have come to be lost for good, and those that have come to wait for the tape.
pub fn between(before: [Fate], after: [Fate]) -> Losses {
  require before.size == after.size == catalog.files.size
  claim result.names_changes(before, after)

  // The banner shows the size, so no file may come twice.
  claim result.size() == catalog.files.count(
    file => after[file.id] != before[file.id] and after[file.id] != :readable
  )

  proof catalog.files_lie_end_to_end()
  var found = Losses {}
  for file in catalog.files {
    if after[file.id] == before[file.id] { continue }
    if after[file.id] == :gone { found.gone.push(file) }
    if after[file.id] == :on_tape { found.on_tape.push(file) }
  }

  found
}

// A file is named exactly if its fate has changed and it can't be read, and under its new fate.
pub spec fn Losses.names_changes(self, before: [Fate], after: [Fate]) -> Bool {
  every id, file in catalog.files {
    @gone.has(file) == (after[id] == :gone and before[id] != :gone)
      and @on_tape.has(file) == (after[id] == :on_tape and before[id] != :on_tape)
  }
}
