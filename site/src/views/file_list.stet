// The list of files, and above all of those that are one failure from loss.
import fields
import extra/data_table
import widgets/tabs
import ../game
import ../rules/catalog { OfficeFile }
import ../rules/file_state { Condition }
import ../rules/risk
import ../rules/week { Week }
import ./condition_badge { ConditionBadge }

table Listing | label: Str   | when_empty: Str {
  at_risk     | "At risk"    | "No file is one failure from loss, as far as anyone knows."
  unreadable  | "Unreadable" | "Every file can be read, as far as anyone knows."
  everything  | "All"        | ""
}

data Line {
  id: Int,
  name: Text,
  condition: Condition,
  fatal_disks: Text,
  stripes: Int,
  copied: Int,
  percent_copied: Int,
  outdated: Int,
  is_pinned: Bool,
  is_hurried: Bool,
}

Line is fields.Fields

const columns: List<data_table.Column> = [
  data_table.column("name", "File"),
  data_table.column("condition", "State"),
  data_table.column("fatal_disks", "Lost with disk", sortable: false),
  data_table.column("percent_copied", "On tape"),
  data_table.column("is_pinned", "Back up first", sortable: false),
  data_table.column("is_hurried", "Rebuild sooner", sortable: false),
]

fn line_for(played: Week, file: OfficeFile) -> Line {
  fatal_bays = risk.fatal_bays(file, played.array.stripes, played.tape)
  backups = played.tape.backups[file.start..file.end]
  copied = backups.count(backup => backup != :absent)
  Line {
    id: file.id,
    name: file.name,
    condition: played.condition_of(file),
    fatal_disks: fatal_bays.map(bay => "{bay + 1}").join(" "),
    stripes: file.size(),
    copied,
    percent_copied: 100 * copied / file.size(),
    outdated: backups.count(backup => backup == :outdated),
    is_pinned: played.pinned.has(file.start),
    is_hurried: played.hurried.has(file.start),
  }
}

fn files_in(listing: Listing) -> List<OfficeFile> {
  match listing {
    :at_risk => game.files_at_risk
    :unreadable => catalog.files.filter(file => game.current.fates[file.id] != :readable)
    :everything => catalog.files
  }
}

pub view FileList() {
  var listing = Listing.at_risk
  var query = data_table.Query {}
  live lines = files_in(@listing).map(file => line_for(game.current, file))

  // The usual order is by state and then by name. If the table sorted by both, it would number
  // their headings.
  live rows = if @query.sort.is_empty() { @lines.sorted_by(line => line.name[..]) } else { @lines }
  live table = data_table.table(
    @rows,
    line => "{line.id}",
    columns,
    @query,
    default_sort: "condition",
    on.query: @query = value,
  )

  <section class="panel files" aria-labelledby="files-title">
    <header>
      <h2 id="files-title">"Files"</h2>
      <tabs.Tabs
        id="listing"
        aria-label="Which files"
        items={Listing.all}
        selected={@listing}
        on.select={@listing = value}
      >
        view label(tab) { "{tab.label} ({files_in(tab).size})" }
      </tabs.Tabs>
    </header>
    <tabs.Panel id="listing" class="listing">
      <data_table.Table
        table={@table}
        label="Files"
        empty={@listing.when_empty}
        cards={false}
        class="rows"
      >
        view cell(line, field) { <Cell line={line} field={field}/> }
      </data_table.Table>
    </tabs.Panel>
  </section>
}

view Cell(line: Line, field: Str) {
  match field {
    "name" => <button class="link file-name" on.click={inspect(catalog.files[line.id])}>
      {line.name}
    </button>
    "condition" => <ConditionBadge condition={line.condition}/>
    "fatal_disks" => <span class="fatal">{line.fatal_disks}</span>
    "percent_copied" => <span class="copied" class.muted={line.copied == 0}>{tape_text(line)}</span>
    "is_pinned" => <FileBox
      label="Back up {line.name} first"
      is_ticked={line.is_pinned}
      on.toggle={game.make(:pin(line.id, value))}
    />
    "is_hurried" => <FileBox
      label="Rebuild {line.name} sooner"
      is_ticked={line.is_hurried}
      on.toggle={game.make(:hurry(line.id, value))}
    />
    else => "{panic("every column has a cell")}"
  }
}

view FileBox(label: Str, is_ticked: Bool, on.toggle: Bool) {
  <input
    type="checkbox"
    aria-label={label}
    checked={is_ticked}
    disabled={game.current.is_over()}
    on.change={on.toggle(checked)}
  />
}

// Opens the file at its weakest stripe.
fn inspect(file: OfficeFile) {
  positions = List.filled_by(file.size(), step => file.start + step)
  weakest = positions.min_by(at => game.stripes[at].protection()) else file.start
  game.open(:inspecting(weakest))
}

fn tape_text(line: Line) -> Text {
  if line.copied == 0 { return "None" }
  amount = if line.copied == line.stripes { "All" } else { "{line.copied} of {line.stripes}" }
  if line.outdated == 0 { amount } else { "{amount}, {line.outdated} outdated" }
}
