// What a member pays and receives for one month's rides.
import fields
import time
import extra/data_table
import ../../share/dates
import ../../share/money { Dollars }
import ../../src/statement { Line }
import ./layout { Shell }
import ./table_section { TableSection }
import ./words { dollars }

view StatementScreen(month: time.YearMonth? = none) at "/statement" in Shell {
  live shown = await Server.statement.for_month(month)

  <title>"Statement"</title>
  <header>
    <hgroup>
      <h1>"Statement for {name_of(@shown.month)}"</h1>
      <p>"A ride is charged once its date is over."</p>
    </hgroup>
    <div class="row">
      if @shown.month.plus_months(-1) is some(earlier) {
        <a class="button" href="/statement?month={earlier}">{name_of(earlier)}</a>
      }
      if @shown.is_over and @shown.month.plus_months(1) is some(later) {
        <a class="button" href="/statement?month={later}">{name_of(later)}</a>
      }
    </div>
  </header>
  <dl class="stats">
    <div><dt>"You pay"</dt><dd>{dollars(@shown.to_pay)}</dd></div>
    <div><dt>"You receive"</dt><dd>{dollars(@shown.to_receive)}</dd></div>
  </dl>
  if @shown.lines.is_empty() { <p class="empty">"You have no charges for this month."</p> }
  <Charges heading="Your rides" other="Owner" lines={@shown.lines.filter(it => it.is_paying)}/>
  <Charges
    heading="Rides on your horses"
    other="Rider"
    lines={@shown.lines.filter(it => not it.is_paying)}
  />
}

fn name_of(month: time.YearMonth) -> Text { "{time.month_names[month.month - 1]} {month.year}" }

data Row { id: Text, horse: Text, other: Text, charged: Text, rides: Text, total: Dollars }

Row is fields.Fields

fn Row.new(line: Line) -> Row {
  Row {
    id: line.id,
    horse: line.horse,
    other: line.other,
    charged: dates.listed(line.charged),
    rides: "{line.charged.size} × {dollars(line.price)}",
    total: line.total,
  }
}

view Charges(heading: Str, other: Str, lines: [Line]) {
  live rows = lines.map(line => Row(line))
  live columns = [
    data_table.column("horse", "Horse", width: 180, cell_class: "wraps"),
    data_table.column("other", other, width: 160, cell_class: "wraps"),
    data_table.column("charged", "Dates", sortable: false, cell_class: "wraps"),
    data_table.column("rides", "Rides", sortable: false, width: 140, numeric: true),
    data_table.column("total", "Total", width: 120, numeric: true),
  ]

  <TableSection heading={heading} rows={@rows} id_of={row => row.id} columns={@columns}>
    view cell(row, field) {
      match field {
        "horse" => <a class="row-link" href="/proposals/{row.id}">{row.horse}</a>
        "other" => "{row.other}"
        "charged" => "{row.charged}"
        "rides" => "{row.rides}"
        "total" => "{dollars(row.total)}"
        else => {}
      }
    }
  </TableSection>
}
