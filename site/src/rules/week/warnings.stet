// What the console says that a disk would take with it, and the proofs that this comes true.
part of week

pub fn Week.files_at_risk(self) -> List<catalog.OfficeFile> {
  risk.files_at_risk(catalog.files, @array.stripes, @tape)
}

// No file's fate has changed unless the console had it listed as at risk.
spec fn was_foretold(after: Week, before: Week) -> Bool {
  every id, file in catalog.files {
    if after.fates[id] != before.fates[id] { before.files_at_risk().has(file) }
  }
}

proof fn losses_were_foretold(bay: Bay, after: Week, before: Week) {
  require after.declares_truly() and after.tape == before.tape
  require every at, was in before.array.stripes {
    after.array.stripes[at].is_unreadable() == (was.is_unreadable() or was.depends_on(bay))
  }

  claim if before.declares_truly() { was_foretold(after, before) }

  if not before.declares_truly() { return }
  prove every id, file in catalog.files {
    (after.fates[id] != before.fates[id])
      == risk.is_fatal(bay, file, before.array.stripes, before.tape)
  }
}

// What would be lost if this bay's disk failed or were pulled now, going by what's known.
pub fn Week.losses_without(self, bay: Bay) -> Losses {
  claim @is_warning_for(bay, result)
  claim never uses Stripe.read

  var supposed = @array
  supposed.lose_disk(bay)
  losses.between(
    @fates,
    catalog.files.map(file => file_state.fate_of(file, supposed.stripes, @tape)),
  )
}

// A file is named under the fate that it would have without this disk, unless it has that already.
spec fn Week.is_warning_for(self, bay: Bay, warning: Losses) -> Bool {
  every id, file in catalog.files {
    is_unreadable = any at in file.start..file.end { @is_short_without(bay, at) }
    is_gone = any at in file.start..file.end {
      @is_short_without(bay, at) and @tape.backups[at] == :absent
    }

    warning.gone.has(file) == (is_gone and @fates[id] != :gone)
      and warning.on_tape.has(file) == (is_unreadable and not is_gone and @fates[id] != :on_tape)
  }
}

spec fn Week.is_short_without(self, bay: Bay, at: Int) -> Bool {
  @array.stripes[at].is_unreadable() or @array.stripes[at].depends_on(bay)
}

proof fn warning_came_true(bay: Bay, warning: Losses, after: Week, before: Week) {
  require before.is_warning_for(bay, warning)
  require after.declares_truly() and after.tape == before.tape
  require every at in 0..catalog.stripe_count {
    after.array.stripes[at].is_unreadable() == before.is_short_without(bay, at)
  }

  claim warning.names_changes(before.fates, after.fates)
}
