// Labelled zones, or their changes, as a CSV sheet that's safe to open in a spreadsheet.
import csv
import error
import ./changes { Change }
import ./delegations { Delegation }

// That's about a million rows.
pub const max_bytes = 256 << 20

const columns: List<Text> = [
  "zone", "label", "reason", "explanation", "registrar", "parent_status", "observed_at",
  "observation_id", "label_since", "previous_label",
]

pub fn new() -> csv.Writer { with_header(columns) }

pub fn new_for_changes() -> csv.Writer { with_header(columns + ["until"]) }

// The cells are marked as words, or a spreadsheet would make the registrar 007 into the number 7.
fn with_header(names: [Text]) -> csv.Writer {
  var sheet = csv.Writer.for_people(',', [:words, :words, :words, :words, :words, :words])
  sheet.write_row(names)
  sheet
}

pub fn add(edit sheet: csv.Writer, zones: [Delegation], limit: Size = max_bytes) {
  for found in zones { sheet.write_row(cells(found)) }
  check_size(sheet, limit)
}

pub fn add_changes(edit sheet: csv.Writer, changes: [Change], limit: Size = max_bytes) {
  for change in changes {
    sheet.write_row(cells(change.delegation) + [change.until.map(until => "{until}") else ""])
  }

  check_size(sheet, limit)
}

fn cells(found: Delegation) -> List<Text> {
  [
    "{found.zone}",
    "{found.label}",
    "{found.reason}",
    found.explanation,
    found.registrar,
    "{found.parent_status}",
    "{found.observed_at}",
    "{found.observation_id}",
    "{found.label_since}",
    found.previous_label?.name else "",
  ]
}

// A sheet that would be too large is refused, since one that was cut short could hide a bogus zone.
fn check_size(sheet: csv.Writer, limit: Size) {
  if sheet.pending_bytes() > limit {
    fail error.new(
      422,
      "the sheet is too large, so narrow the filter or read its results in pages",
      code: "too_large",
    )
  }
}
