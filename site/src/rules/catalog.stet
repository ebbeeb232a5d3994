// The office's files, and where their stripes lie on the array.
import ./stripe { Spare, Stripe }

// The staff open working files all day, and nobody reads the archives.
pub type Use = working | archive

const file_count = 24

pub type FileId = Int where 0 <= it < file_count

pub data OfficeFile {
  key id: FileId,
  name: Text,
  about: Text,
  use: Use,
  spare: Spare,
  // The file's stripes are those from `start` up to `end`, which isn't one of them.
  start: Size,
  end: Size,
} where start < end

// Each row has a name, what it is, its use, its spare pieces and its number of stripes. Whatever
// was written before the server's last upgrade has only one spare piece.
pub const files: List<OfficeFile> = lay_out([
  ("Client list", "Every name, number and engagement letter.", :working, 2, 3),
  ("Alder Dental", "Three dentists, and one partnership return.", :working, 2, 4),
  ("Returns 2019", "The oldest year that still has to be kept.", :archive, 1, 5),
  ("Birch Bakery", "A year of till rolls, typed in by hand.", :working, 2, 3),
  ("Payroll", "Wages for 31 client firms, in a database nobody dares move.", :working, 1, 5),
  ("Receipt scans", "Shoeboxes, scanned. The paper has been shredded.", :archive, 2, 7),
  ("Cobb Haulage", "Twelve trucks, each depreciated differently.", :working, 2, 5),
  ("Dunmore Estate", "Four heirs who don't speak to each other.", :working, 2, 3),
  ("Old mail", "Who promised what, and when.", :archive, 1, 4),
  ("General ledger", "The firm's own books.", :working, 2, 6),
  ("Elm St Rentals", "Nine flats and a disputed roof.", :working, 2, 4),
  ("Audit papers", "The answers to last autumn's audit.", :archive, 2, 5),
  ("Finch Florist", "Seasonal, cheerful and always late.", :working, 2, 2),
  ("Templates", "Twenty years of spreadsheet macros.", :working, 1, 2),
  ("Returns 2024", "Two years back, for amendments.", :archive, 2, 6),
  ("Gale Marina", "Moorings, fuel and a small bar.", :working, 2, 4),
  ("Signed forms", "Each client's permission to file.", :working, 2, 3),
  ("Party photos", "The 2011 office party. Some would not miss them.", :archive, 1, 2),
  ("Holt Farms", "Three hundred acres and a subsidy claim.", :working, 2, 5),
  ("Trust accounts", "Other people's money, to the cent.", :working, 2, 4),
  ("Returns 2025", "Last year's figures, from which this year's start.", :archive, 2, 6),
  ("Ivy School", "A charity return with forty schedules.", :working, 2, 3),
  ("Deeds", "The only copies of some property records.", :archive, 1, 3),
  ("Timesheets", "This week's billable hours.", :working, 2, 2),
])

pub const stripe_count: Int = files.sum(file => file.size())

// The number of stripes in the files that come before this place in the catalog.
pub spec fn stripes_before(place: Int) -> Int {
  if 0 <= place < files.size { files[place].start } else { stripe_count }
}

// The files lie end to end in the order of their ids, so each stripe is in exactly one.
pub proof fn files_lie_end_to_end() {
  claim files.size == file_count and stripes_before(0) == 0
  claim every place, file in files {
    file.id == place and file.end == stripes_before(place + 1) and file.end <= stripe_count
  }
}

fn lay_out(rows: [(Str, Str, Use, Spare, Size)]) -> List<OfficeFile> {
  var laid = List<OfficeFile>(), start: Size = 0
  for id, (name, about, use, spare, size) in rows {
    laid.push(OfficeFile { id, name, about, use, spare, start, end: start + size })
    start += size
  }

  laid
}

pub fn OfficeFile.size(self) -> Int { @end - @start }

pub fn OfficeFile.holds(self, at: Int) -> Bool { @start <= at < @end }

// People count a file's stripes from 1.
pub fn OfficeFile.stripe_number(self, at: Int) -> Int { at - @start + 1 }

pub fn OfficeFile.stripes_in(self, all: [Stripe]) -> [Stripe] { all[@start..@end] }

pub fn file_of(at: Int) -> OfficeFile {
  files.first_where(file => file.holds(at)) else panic("every stripe is in a file")
}

expect files.size == file_count and stripe_count == 96
expect (file_of(2).name, file_of(3).name) == ("Client list", "Alder Dental")
expect [2, 3, 6].map(at => file_of(at).stripe_number(at)) == [3, 1, 4]

test "each stripe is in exactly one file" {
  at = each(0..stripe_count)
  expect files.count(file => file.holds(at)) == 1
}
