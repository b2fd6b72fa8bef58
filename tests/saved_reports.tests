// Reports that a user has saved as JSON.

import json { Json }
import ruleslips { EditReport, Field, Row, Table }
import ./samples { fares }

data SavedReport { report: EditReport }

SavedReport is Json

test "a report is read back from JSON, even one that was saved without the gains" {
  fields = [Field.numbers("age", -5, 121), Field.categories("pass", ["senior", "guest"])]
  saved = SavedReport { report: fares().compare(Table.new(fields, [Row("full")])) }
  expect json.decode<SavedReport>(json.encode(saved)) == saved

  report = `{"cases": [], "caught": [], "harmless": [], "disjoint_swaps": []}`
  older = `{"report": {"narrowed_fields": ["x"], "changes": [], "fates": [], "report": `
  expect json.decode<SavedReport>(older + report + "}}").report.narrowed_fields == ["x"]
}

test "a report that was saved without the gains or the disjoint swaps has none of either" {
  report = `{"cases": [], "caught": [], "harmless": []}`
  oldest = `{"report": {"narrowed_fields": [], "changes": [], "fates": [], "report": `
  edit_report = json.decode<SavedReport>(oldest + report + "}}").report
  expect edit_report.widened_fields.is_empty() and edit_report.report.disjoint_swaps.is_empty()
}
