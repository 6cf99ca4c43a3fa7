// An article's complaints, and what has become of each. The server sends a page at a time.
import extra/data_table
import extra/data_table { DataTable, FilterOption, Query, ServerPage }
import widgets/relative_time { RelativeTime }
import ../../share/reasons { Reason }
import ../../src/complaints { ListedComplaint }
import ./complaint_parts { Fate, QuotedComment, complaint_address }
import ./reason_badge { ReasonBadge }

fn columns() -> List<data_table.Column> {
  reasons = Reason.all.map(reason => FilterOption { value: reason.name, label: reason.label })
  statuses: List<FilterOption> = [
    FilterOption { value: "standing", label: "Standing" },
    FilterOption { value: "set_aside", label: "Set aside" },
    FilterOption { value: "withdrawn", label: "Withdrawn" },
  ]

  [
    data_table.column("reason", "Reason", sortable: false, options: reasons),
    data_table.column("comment", "Comment", sortable: false, cell_class: "wrap"),
    data_table.column("version", "Version"),
    data_table.column("given_at", "When"),
    data_table.column("status", "Status", sortable: false, options: statuses),
    data_table.actions_column("Conversation", width: 140),
  ]
}

pub view ComplaintsTable(
  id: Text,
  found: ServerPage<ListedComplaint>,
  query: Query,
  on.query: Query,
) {
  live table = data_table.table(
    found.rows,
    complaint => "{complaint.version}/{complaint.number}",
    columns(),
    query,
    default_sort: "-given_at",
    server_total: found.total,
    is_loading: found.query != query,
    on.query: on.query(value),
  )

  <DataTable table={@table} label="Complaints" empty="Nobody has complained.">
    view cell(complaint, field) {
      match field {
        "reason" => <ReasonBadge reason={complaint.reason}/>
        "comment" => <QuotedComment comment={complaint.comment}/>
        "given_at" => <RelativeTime at={complaint.given_at} is_past={true}/>
        "status" => <Fate complaint={complaint}/>
        "actions" => <a
          class="button small"
          href={complaint_address(id, complaint.version, complaint.number)}
        >
          if complaint.has_conversation { "Conversation" } else { "Discuss" }
        </a>
        else => "{@table.cell_text(complaint, field)}"
      }
    }
  </DataTable>
}
