// Labelled zones as a CSV sheet, which is safe to open in a spreadsheet.
import csv
import error
import ./delegations { Delegation }

// That's over a million zones.
pub const max_bytes = 256 << 20

// The cells are marked as words, or a spreadsheet would make the registrar 007 into the number 7.
pub fn new() -> csv.Writer {
  var sheet = csv.Writer.for_people(',', [:words, :words, :words, :words, :words, :words])
  sheet.write_row([
    "zone", "label", "reason", "explanation", "registrar", "parent_status", "observed_at",
    "observation_id", "label_since", "previous_label",
  ])
  sheet
}

// A sheet that would be too large is refused, since one that was cut short could hide a bogus zone.
pub fn add(edit sheet: csv.Writer, zones: [Delegation], limit: Size = max_bytes) {
  for found in zones {
    sheet.write_row([
      "{found.zone}",
      "{found.label}",
      "{found.reason}",
      found.explanation,
      found.registrar,
      "{found.parent_status}",
      "{found.observed_at}",
      "{found.observation_id}",
      "{found.label_since}",
      found.previous_label?.name else "",
    ])
  }

  if sheet.pending_bytes() > limit {
    fail error.new(
      422,
      "the sheet is too large, so narrow the filter or read its results in pages",
      code: "too_large",
    )
  }
}
