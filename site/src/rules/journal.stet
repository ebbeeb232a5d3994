// What has happened during the week, as the console reports it.
import ./catalog
import ./file_state { Fate }
import ./stripe { Bay }

pub table Reader | label: Str {
  rebuild        | "The rebuild"
  check          | "The check"
  backup         | "The backup"
  staff          | "Someone in the office"
  audit          | "The closing audit"
}

pub type Event =
  | disk_clicking(Bay)
  | disk_failed(Bay)
  | disk_replaced(Bay)
  | disk_rebuilt(Bay)
  | spare_arrived
  | bad_spot_found(at: Int, bay: Bay, reader: Reader)
  | file_became(file: Int, fate: Fate)

pub data Entry { key id: Int, tick: Int, event: Event }

// People count bays and stripes from 1.
pub fn Event.text(self) -> Text {
  match self {
    :disk_clicking(bay) => "Disk {bay + 1} has started clicking."
    :disk_failed(bay) => "Disk {bay + 1} has failed."
    :disk_replaced(bay) => "You put a blank disk in bay {bay + 1}, and ordered another."
    :disk_rebuilt(bay) => "Disk {bay + 1} holds all that can be rebuilt onto it."
    :spare_arrived => "The courier has brought a spare disk."
    :bad_spot_found(at, bay, reader) =>
      "{reader.label} found a bad spot in {catalog.file_of(at).name}, on disk {bay + 1}."
    :file_became(id, :readable) => "{catalog.files[id].name} is back from tape."
    :file_became(id, :on_tape) =>
      "{catalog.files[id].name} is unreadable, but the tape can restore it."
    :file_became(id, :gone) => "{catalog.files[id].name} is lost for good."
  }
}
