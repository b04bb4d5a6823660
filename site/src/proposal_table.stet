// A table of proposals, in which each row leads to one.
import fields
import extra/data_table
import widgets/relative_time { RelativeTime }
import ../../share/money { Dollars, weekly_cost }
import ../../src/proposals { Proposal }
import ./standing { Standing, StandingBadge }
import ./table_section { TableSection }
import ./words { dollars, other_side }

data Row {
  id: Text,
  horse: Text,
  rider: Text,
  days: Text,
  weekly: Dollars,
  standing: Standing,
  other: Text,
  changed_at: Moment,
  has_news: Bool,
}

Row is fields.Fields

fn Row.new(proposal: Proposal) -> Row {
  Row {
    id: proposal.terms.id,
    horse: proposal.horse.name,
    rider: if proposal.horse.is_mine { proposal.rider } else { "You" },
    days: proposal.terms.rides.summary(),
    weekly: weekly_cost(proposal.terms.price, proposal.terms.rides),
    standing: Standing.of(proposal),
    other: other_side(proposal),
    changed_at: proposal.changed_at,
    has_news: proposal.has_news,
  }
}

pub view ProposalTable(heading: Str, shown: [Proposal]) {
  live rows = shown.map(proposal => Row(proposal))
  live columns = [
    data_table.column("horse", "Horse", width: 210, cell_class: "wraps"),
    data_table.column("rider", "Rider", width: 170, cell_class: "wraps"),
    data_table.column("days", "Days", sortable: false, cell_class: "wraps"),
    data_table.column("weekly", "Each week", width: 130, numeric: true),
    data_table.column("standing", "Status", width: 210, cell_class: "wraps"),
    data_table.column("changed_at", "Changed", width: 150),
  ]

  <TableSection heading={heading} rows={@rows} id_of={row => row.id} columns={@columns}>
    view cell(row, field) {
      match field {
        "horse" => <span>
          <a class="row-link" href="/proposals/{row.id}">{row.horse}</a>
          if row.has_news { <span class="news">"New"</span> }
        </span>
        "rider" => "{row.rider}"
        "days" => "{row.days}"
        "weekly" => "{dollars(row.weekly)}"
        "standing" => <StandingBadge standing={row.standing} other={row.other}/>
        "changed_at" => <RelativeTime at={row.changed_at} is_past={true}/>
        else => {}
      }
    }
  </TableSection>
}
