// Phrases that several views share.
import ../rules/calendar
import ../rules/catalog { OfficeFile }
import ../rules/losses { Losses }
import ../rules/stripe { Stripe, data_pieces }

// Such as "Payroll, Deeds and Old mail". Past `most` names, the rest are only counted.
pub fn names_of(files: [OfficeFile], most: Int = Int.max_value()) -> Text {
  var names = files[..min(most, files.size)].map(file => file.name)
  if files.size > most { names.push("{files.size - most} more") }
  list_of(names)
}

pub fn list_of(take items: List<Text>) -> Text {
  last = items.pop() else return "nothing"
  if items.is_empty() { last } else { "{items.join(", ")} and {last}" }
}

// A sentence for each group that has a file in it.
pub fn warnings_of(foreseen: Losses, most: Int = Int.max_value()) -> List<Text> {
  var sentences = List<Text>()
  if not foreseen.gone.is_empty() {
    sentences.push("{names_of(foreseen.gone, most: most)} would be lost for good.")
  }

  if not foreseen.on_tape.is_empty() {
    names = names_of(foreseen.on_tape, most: most)
    verb = if foreseen.on_tape.size == 1 { "is" } else { "are" }
    sentences.push("{names} would become unreadable, but {verb} on tape.")
  }

  sentences
}

pub fn stripe_name(at: Int) -> Text {
  file = catalog.file_of(at)
  "{file.name}, stripe {file.stripe_number(at)} of {file.size()}"
}

pub fn stripe_state(shown: Stripe) -> Text {
  total = data_pieces + shown.spare
  left = "{total - shown.lost_count()} of its {total} pieces are left"
  if shown.is_unreadable() {
    return "{left}, and it needs {data_pieces}, so it's unreadable."
  }

  if shown.protection() == 0 { return "{left}, so it can't lose another." }
  "{left}, so it can lose {shown.protection()} more."
}

pub fn last_read_text(tick: Int?) -> Text {
  at = tick else return "It hasn't been read this week, and may hide bad spots."
  "It was last read on {calendar.stamp(at)}."
}

// Such as "Thursday at 06:40".
pub fn time_of(tick: Int) -> Text {
  "{calendar.day_of(tick).label} at {calendar.time_text(tick)}"
}

pub fn times_text(count: Int) -> Text {
  match count {
    1 => "once"
    2 => "twice"
    else => "{count} times"
  }
}

pub fn arrival_text(due: Int) -> Text {
  if due < calendar.deadline { calendar.stamp(due) } else { "next week" }
}

expect names_of(catalog.files[..1]) == "Client list"
expect names_of(catalog.files[..3]) == "Client list, Alder Dental and Returns 2019"
expect names_of(catalog.files[..4], most: 2) == "Client list, Alder Dental and 2 more"
expect [1, 2, 3].map(times_text) == ["once", "twice", "3 times"]
