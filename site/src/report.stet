// The verdicts as a spreadsheet. Each row carries the settings that it was judged by.
import csv
import ./rules/findings { Finding, assess }
import ./rules/plans { Plan }

const headings: List<Text> = [
  "Item",
  "Kind",
  "Height (m)",
  "Verdict",
  "Exposed samples",
  "Samples",
  "Margin (m)",
  "Sampling distance (m)",
  "Sphere radius (m)",
  "Note",
]

pub fn schedule(plan: Plan) -> Text {
  var out = csv.Writer.for_people(',')
  out.write_row(headings)
  for finding in assess(plan) { out.write_row(cells(plan, finding)) }
  out.take_text()
}

fn cells(plan: Plan, finding: Finding) -> List<Text> {
  [
    finding.item.name,
    finding.item.kind.label,
    "{finding.item.height}",
    if finding.is_protected() { "Protected" } else { "Exposed" },
    "{finding.exposed_samples()}",
    "{finding.samples()}",
    finding.margin().map(margin => "{margin}") else "",
    "{plan.spacing}",
    "{plan.radius}",
    if finding.is_touched_between_samples { "Touched between samples" } else { "" },
  ]
}
