// The list of all the equipment, each item with its verdict.
import fields
import extra/data_table { column }
import ../rules/findings { Finding }
import ../rules/metres { Metres }
import ../rules/pieces { Id }
import ../state/editing
import ../state/work
import ../wording { signed }

data Row {
  id: Id,
  name: Text,
  height: Metres,
  margin: Metres?,
  is_protected: Bool,
  is_doubtful: Bool,
}

Row is fields.Fields

fn row_for(finding: Finding) -> Row {
  Row {
    id: finding.item.id,
    name: finding.item.name,
    height: finding.item.height,
    margin: finding.margin(),
    is_protected: finding.is_protected(),
    is_doubtful: finding.is_touched_between_samples,
  }
}

pub view Schedule() {
  live columns = [
    column("name", "Item", width: 104),
    column("height", "Height", width: 64),
    column("margin", "Margin", width: 66),
    column("is_protected", "Verdict", width: 86),
  ]
  live rows = work.found.map(row_for)
  live table = data_table.table(
    @rows,
    row => "{row.id}",
    @columns,
    default_sort: "is_protected",
    is_paged: false,
  )

  <data_table.Table
    table={@table}
    label="Equipment"
    empty="Equipment will be listed here."
    cards={false}
    class="schedule"
  >
    view cell(row, field) {
      match field {
        "name" => <button
          class="link row-link"
          aria-current={editing.selected_id == row.id}
          on.click={editing.select(row.id)}
        >
          {row.name}
        </button>
        "height" => "{row.height} m"
        "margin" => "{row.margin.map(signed) else "none"}"
        else => <Status row={row}/>
      }
    }
  </data_table.Table>
  if work.has_doubts {
    <p class="alert warning">
      "* The sphere touches it between samples. "
      if work.can_sample_finer {
        "Use a smaller sampling distance."
      } else {
        "Raise or move a mast."
      }
    </p>
  }
}

view Status(row: Row) {
  if row.is_doubtful {
    <span class="badge warning">"Protected*"</span>
  } else if row.is_protected {
    <span class="badge success">"Protected"</span>
  } else {
    <span class="badge danger">"Exposed"</span>
  }
}
