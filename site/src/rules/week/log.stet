// What the log has to work out for itself: that a file's fate has changed, or a rebuild is over.
part of week

fn Week.note_fates(edit self) {
  claim @declares_truly()
  claim every id in 0..@fates.size {
    if @fates[id] != old @fates[id] { @has_logged(:file_became(id, @fates[id])) }
  }

  proof catalog.files_lie_end_to_end()
  for done, file in catalog.files {
    invariant every id in 0..done {
      file_state.is_fate(@fates[id], catalog.files[id], @array.stripes, @tape)
    }

    invariant every id in 0..@fates.size {
      if @fates[id] != old @fates[id] { id < done and @has_logged(:file_became(id, @fates[id])) }
    }

    fate = file_state.fate_of(file, @array.stripes, @tape)
    if fate != @fates[file.id] { @note(:file_became(file.id, fate)) }
    @fates[file.id] = fate
  }
}

// Each file is declared readable, on tape or gone exactly as its stripes and the tape have it.
pub spec fn Week.declares_truly(self) -> Bool {
  every id, file in catalog.files { file_state.is_fate(@fates[id], file, @array.stripes, @tape) }
}

// A rebuild is over when nothing waits for it, whether the last stripe was rebuilt or lost.
fn Week.note_rebuilt_disks(edit self) {
  for bay in 0..bay_count {
    is_waiting = @array.stripes.any(it => it.pieces[bay] == :blank and it.is_repairable())
    if @is_filling[bay] and not is_waiting {
      @is_filling[bay] = false
      @note(:disk_rebuilt(bay))
    }
  }
}
