// What has happened during the week, as the console reports it.
import ./catalog
import ./stripe { Bay, Stripe }
import ./tape { Tape }

pub table Reader | label: Str {
  rebuild        | "The rebuild"
  check          | "The check"
  backup         | "The backup"
  staff          | "Someone in the office"
  audit          | "The closing audit"
}

// Whether a file can be read, and if not, whether the tape can bring it back.
pub type Fate = readable | on_tape | gone

pub type Event =
  | disk_clicking(Bay)
  | disk_failed(Bay)
  | disk_replaced(Bay)
  | disk_rebuilt(Bay)
  | spare_arrived
  | bad_spot_found(at: Int, bay: Bay, reader: Reader)
  | file_became(file: Int, fate: Fate)

pub data Entry { key id: Int, tick: Int, event: Event }

// A file is readable if all of its stripes are, and gone if one that isn't has no copy.
pub spec fn is_fate(fate: Fate, file: catalog.OfficeFile, stripes: [Stripe], copies: Tape) -> Bool {
  file.end <= stripes.size
    and file.end <= copies.backups.size
    and (fate == :readable)
      == (every at in file.start..file.end { not stripes[at].is_unreadable() })
    and (fate == :gone) == any at in file.start..file.end {
      stripes[at].is_unreadable() and copies.backups[at] == :absent
    }
}

pub fn fate_of(file: catalog.OfficeFile, stripes: [Stripe], copies: Tape) -> Fate {
  require file.end <= stripes.size and file.end <= copies.backups.size
  claim is_fate(result, file, stripes, copies)

  var fate = Fate.readable
  for at in file.start..file.end {
    if copies.is_gone_for_good(stripes, at) { return :gone }
    if stripes[at].is_unreadable() { fate = :on_tape }
  }

  fate
}

// People count bays and stripes from 1.
pub fn Event.text(self) -> Text {
  match self {
    :disk_clicking(bay) => "Disk {bay + 1} has started clicking."
    :disk_failed(bay) => "Disk {bay + 1} has failed."
    :disk_replaced(bay) => "You put a blank disk in bay {bay + 1}, and ordered another."
    :disk_rebuilt(bay) => "Disk {bay + 1} holds all that can be rebuilt onto it."
    :spare_arrived => "The courier has brought a spare disk."
    :bad_spot_found(at, bay, reader) =>
      "{reader.label} found a bad spot in {catalog.file_of(at).name}, on disk {bay + 1}."
    :file_became(id, :readable) => "{catalog.files[id].name} is back from tape."
    :file_became(id, :on_tape) =>
      "{catalog.files[id].name} is unreadable, but the tape can restore it."
    :file_became(id, :gone) => "{catalog.files[id].name} is lost for good."
  }
}
