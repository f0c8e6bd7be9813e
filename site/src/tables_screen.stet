// The facilitators' overview of every table, and the groups that each still lacks.
import fields
import icons { Icon }
import locale
import messages { translate }
import time
import extra/data_table { DataTable, column }
import widgets/tabs
import ../../src/needs { Needs }
import ../../src/tables
import ../../src/tables { Period, Table }
import ./layout { Layout }
import ./words { say }

view TablesScreen(edit period: Period = :upcoming) at "/tables" in Layout {
  live overview = await Server.tables.overview(@period)

  <title>{translate("Tables")}</title>
  <header>
    <h1>{translate("Tables")}</h1>
    <a class="button primary" href="/tables/new">
      <Icon name={icons.plus}/>{translate("Post a session")}
    </a>
  </header>
  <tabs.Tabs
    id="period"
    aria-label={translate("Tables")}
    items={Period.all}
    selected={@period}
    on.select={@period = value}
  >
    view label(tab) {
      {if tab is :upcoming { translate("Upcoming") } else { translate("Past") }}
    }
  </tabs.Tabs>
  <tabs.Panel id="period" class="stack">
    if @period is :upcoming {
      <Totals tables={@overview.filter(it => it.listing.phase is :open)}/>
    }
    <Overview rows={@overview.map(it => Row(it))}/>
  </tabs.Panel>
}

view Totals(tables: [Table]) {
  live seats = tables.sum(it => it.listing.availability.mix.seats)

  <dl class="stats">
    <div><dt>{translate("Open sessions")}</dt><dd>{tables.size}</dd></div>
    <div>
      <dt>{translate("Seats taken")}</dt>
      <dd>"{tables.sum(it => it.listing.availability.seated)}/{@seats}"</dd>
    </div>
    <div><dt>{translate("Seats kept")}</dt><dd>{tables.sum(it => it.needs.kept_seats)}</dd></div>
    <div>
      <dt>{translate("Waiting")}</dt>
      <dd>{tables.sum(it => it.listing.availability.waiting)}</dd>
    </div>
  </dl>
}

// The table searches and sorts by these fields, so a search for "60+" finds who lacks that group.
data Row {
  id: Text,
  title: Text,
  district: Text,
  facilitator: Text,
  day: time.Date,
  seated: Int,
  seats: Int,
  waiting: Int,
  is_canceled: Bool,
  lacks: Text,
}

Row is fields.Fields

fn Row.new(table: Table) -> Row {
  (listing, availability) = (table.listing, table.listing.availability)
  is_canceled = listing.phase is :canceled
  Row {
    id: listing.id,
    title: listing.details.title,
    district: listing.details.district.label,
    facilitator: listing.facilitator,
    day: listing.details.day,
    seated: availability.seated,
    seats: availability.mix.seats,
    waiting: availability.waiting,
    is_canceled,
    lacks: if is_canceled { "" } else { lacking(table.needs).join("\n") },
  }
}

fn lacking(needs: Needs) -> List<Text> {
  ages = needs.ages.filter(it => it.missing > 0)
  districts = needs.districts.filter(it => it.missing > 0)
  ages.map(it => "{it.missing} {say(:aged(it.group.label))}")
    + districts.map(it => "{it.missing} {say(:from(it.group.label))}")
}

view Overview(rows: List<Row>) {
  live columns = [
    column("title", translate("Session"), cell_class: "wrap", also_shows: ["district"]),
    column("day", translate("Day")),
    column("facilitator", translate("Facilitator"), filter: true),
    column("seated", translate("Seated")),
    column("waiting", translate("Waiting")),
    column("lacks", translate("Still lacks"), sortable: false, cell_class: "wrap"),
  ]
  live table = data_table.table(rows, row => row.id, @columns)

  <DataTable
    table={@table}
    label={translate("Tables")}
    empty={translate("There are no sessions here yet.")}
  >
    view cell(row, field) {
      match field {
        "title" => {
          <a class="row-link" href="/tables/{row.id}">{row.title}</a>
          <small class="muted district">{row.district}</small>
        }
        "day" => "{locale.date(row.day)}"
        "seated" => "{row.seated}/{row.seats}"
        "lacks" => <Lacks row={row}/>
        else => "{@table.cell_text(row, field)}"
      }
    }
  </DataTable>
}

view Lacks(row: Row) {
  <div class="lacks">
    if row.is_canceled {
      <span class="badge danger">{translate("Canceled")}</span>
    } else if row.lacks.is_empty() {
      <span class="badge success">{translate("Every minimum is met")}</span>
    }
    for group in row.lacks.lines() { <span class="badge kept">{group}</span> }
  </div>
}
