// A table of proposals, in which each row leads to one.
import fields
import extra/data_table
import widgets/relative_time { RelativeTime }
import ../../share/money { Dollars, weekly_cost }
import ../../src/proposals { Proposal }
import ./standing { Standing, StandingBadge }
import ./words { dollars, other_side }

data Row {
  id: Text,
  horse: Text,
  rider: Text,
  days: Text,
  weekly: Dollars,
  standing: Standing,
  other: Text,
  changed_at: Moment,
  has_news: Bool,
}

Row is fields.Fields

fn Row.new(proposal: Proposal) -> Row {
  Row {
    id: proposal.terms.id,
    horse: proposal.horse.name,
    rider: if proposal.horse.is_mine { proposal.rider } else { "You" },
    days: proposal.terms.rides.summary(),
    weekly: weekly_cost(proposal.terms.price, proposal.terms.rides),
    standing: Standing.of(proposal),
    other: other_side(proposal),
    changed_at: proposal.changed_at,
    has_news: proposal.has_news,
  }
}

// This draws nothing, not even its heading, if there are no proposals.
pub view ProposalTable(heading: Str, shown: [Proposal]) {
  // A phone has no control for sorting unless some column is sortable.
  live sortable = shown.size > 1
  live columns = [
    data_table.column("horse", "Horse", sortable: @sortable, width: 210, cell_class: "wraps"),
    data_table.column("rider", "Rider", sortable: @sortable, width: 170, cell_class: "wraps"),
    data_table.column("days", "Days", sortable: false, cell_class: "wraps"),
    data_table.column("weekly", "Each week", sortable: @sortable, width: 130, numeric: true),
    data_table.column("standing", "Status", sortable: @sortable, width: 210, cell_class: "wraps"),
    data_table.column("changed_at", "Changed", sortable: @sortable, width: 150),
  ]
  live table = data_table.table(shown.map(proposal => Row(proposal)), row => row.id, @columns)

  if shown.is_empty() { return }
  <section>
    <h2>{heading}</h2>
    <data_table.Table table={@table} label={heading}>
      view cell(row, field) {
        match field {
          "horse" => <span>
            <a class="row-link" href="/proposals/{row.id}">{row.horse}</a>
            if row.has_news { <span class="news">"New"</span> }
          </span>
          "weekly" => "{dollars(row.weekly)}"
          "standing" => <StandingBadge standing={row.standing} other={row.other}/>
          "changed_at" => <RelativeTime at={row.changed_at} is_past={true}/>
          else => "{@table.cell_text(row, field)}"
        }
      }
    </data_table.Table>
    if @table.page_count > 1 { <data_table.Footer table={@table}/> }
  </section>
}
