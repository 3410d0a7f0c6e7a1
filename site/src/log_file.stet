// Writes the log for a spreadsheet, in the words that the page uses.
import csv
import ./log_entry { LogEntry }
import ./wording

pub fn of(entries: [LogEntry]) -> Text {
  // A ticket's number may begin with zeros, which a spreadsheet would drop.
  var writer = csv.Writer.for_people(',', columns: [:words])
  writer.write_row([
    "Ticket", "Verdict", "Ratio", "Limit", "Added on site", "Allowance", "Remarks", "Decision",
    "Note", "Reasons",
  ])
  for entry in entries {
    writer.write_row([
      entry.name,
      wording.headline(entry.verdict),
      log_entry.ratio_text(entry.ratio),
      entry.limit_text(),
      entry.added_text(),
      entry.allowance_text(),
      entry.remarks.join(" "),
      entry.decision_text(),
      entry.note,
      entry.reasons.join(" "),
    ])
  }

  // Excel needs the mark to read the file as UTF-8.
  "\u{feff}{writer.take_text()}"
}
