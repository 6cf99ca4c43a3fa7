// An article's conversations, with the latest to have had a message first.
import extra/data_table { DataTable }
import widgets/relative_time { RelativeTime }
import ../../src/conversations
import ./complaint_parts { Fate, QuotedComment, complaint_address }
import ./reason_badge { AnswerBadge, ReasonBadge }

pub view ConversationsTable(id: Text) {
  live found = Server.conversations.list(id)
  live columns = [
    data_table.column("grounds.reason", "At its start", sortable: false, searchable: false),
    data_table.column("grounds.comment", "Comment", sortable: false, cell_class: "wrap"),
    data_table.column("version", "Version", searchable: false),
    data_table.column("now", "Now", has_data: false),
    data_table.column("messages", "Messages", searchable: false),
    data_table.column("last_sent_at", "Latest", searchable: false),
    data_table.actions_column("Conversation", width: 110),
  ]
  live table = data_table.table(
    @found,
    it => "{it.version}/{it.number}",
    @columns,
    default_sort: "-last_sent_at",
  )

  <DataTable table={@table} label="Conversations" empty="No writer has answered a complaint yet.">
    view cell(row, field) {
      match field {
        "grounds.reason" => <ReasonBadge reason={row.grounds.reason}/>
        "grounds.comment" => <QuotedComment comment={row.grounds.comment}/>
        "now" => if row.complaint is some(complaint) {
          <div class="row">
            <ReasonBadge reason={complaint.reason}/><Fate complaint={complaint}/>
          </div>
        } else {
          <AnswerBadge answer={:helpful}/>
        }
        "last_sent_at" => if row.last_sent_at is some(at) { <RelativeTime at={at} is_past={true}/> }
        "actions" => <a class="button small" href={complaint_address(id, row.version, row.number)}>
          "Open"
        </a>
        else => "{@table.cell_text(row, field)}"
      }
    }
  </DataTable>
}
