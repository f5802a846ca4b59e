// The screens that list every field, every gauge and every message.
import fields
import extra/data_table { DataTable, column }
import ../rules/calendar { Day }
import ../rules/district { Village }
import ../rules/gauge_checks
import ../session
import ./gauge_parts { Dates, GaugeButtons, Reported }
import ./labels { Chip, VillageLink }
import ./table_rows { FieldRow, sent_rows }

pub view FieldTable() {
  live rows = session.situations.map(situation => FieldRow(situation))
  live columns = [
    column("farmer", "Farmer"),
    column("village", "Village"),
    column("crop", "Crop", filter: true),
    column("days_left", "Until thirsty"),
    column("water", "Water, mm"),
    column("range_width", "Doubt, mm"),
    column("basis", "Basis", cell_class: "wrap"),
  ]
  live table = data_table.table(@rows, row => "{row.id}", @columns, default_sort: "days_left")

  <p class="muted lead">
    "A figure marked ≈ uses rain borrowed from neighbours. "
    "One that ends with ? rests on assumed rain, with no gauge in reach. "
    "Doubt is the width of an estimate's range. A worker does most good where it's widest."
  </p>
  <DataTable table={@table} label="Every field">
    view cell(row, name) {
      match name {
        "village" => <VillageLink village={district.village_of(row.id)}/>
        "days_left" => <Chip situation={session.situations[row.id]}/>
        "water" => "{row.figure(row.water)}"
        "range_width" => "{row.figure(row.range_width)}"
        else => "{@table.cell_text(row, name)}"
      }
    }
  </DataTable>
}

data GaugeRow { gauge: Village, village: Text, status: Text, is_worrying: Bool }
pub GaugeRow is fields.Fields

fn GaugeRow.new(gauge: Village, status: gauge_checks.Status) -> GaugeRow {
  GaugeRow {
    gauge,
    village: gauge.label,
    status: status.label(),
    is_worrying: status.is_worrying(),
  }
}

pub view GaugeTable() {
  live rows =
    district.gauged_villages.map(gauge => GaugeRow(gauge, gauge_checks.status(session.log, gauge)))

  live columns = [
    column("village", "Gauge"),
    column("status", "Status", filter: true),
    column("readings", "Last 14 days, mm", cell_class: "readings", has_data: false),
    data_table.actions_column("Actions", width: 290),
  ]
  live table = data_table.table(@rows, row => row.village, @columns)

  <p class="muted lead">
    "A dash is a day with no report, and a figure that's struck out is set aside. "
    "Silencing a gauge sets aside its last week, and all that it sends until you trust it again."
  </p>
  <div class="stack">
    <data_table.Toolbar table={@table}/>
    <data_table.Table table={@table} label="Every gauge" cards={false}>
      view header(index, heading) {
        if heading.field == "readings" {
          <th scope="col">{heading.label}<Dates days={14}/></th>
        } else {
          <data_table.Header table={@table} index={index} column={heading}/>
        }
      }
      view cell(row, name) {
        match name {
          "village" => <VillageLink village={row.gauge}/>
          "status" => <span class.badge={row.is_worrying} class.danger={row.is_worrying}>
            {row.status}
          </span>
          "readings" => <Reported gauge={row.gauge} days={14}/>
          "actions" => <GaugeButtons village={row.gauge}/>
          else => "{@table.cell_text(row, name)}"
        }
      }
    </data_table.Table>
    <data_table.Footer table={@table}/>
  </div>
}

pub view MessageTable() {
  live earlier = session.log.past.flat_map(closed => sent_rows(closed.outbox, closed.questions))
  live rows = (@earlier + sent_rows(session.log.outbox, session.log.questions)).reversed()
  live columns = [
    column("id", "Sent", searchable: false),
    column("village", "Village"),
    column("kind", "Kind", filter: true),
    column("sms", "Message", sortable: false, cell_class: "wrap"),
  ]
  live table = data_table.table(@rows, row => row.id, @columns)

  <p class="muted lead">"Every message as it reached the farmer, with the newest first."</p>
  <DataTable table={@table} label="Every message" empty="Nothing has been sent yet.">
    view cell(row, name) {
      if name == "id" {
        "{calendar.short_date(row.day)}, {row.time}"
      } else {
        "{@table.cell_text(row, name)}"
      }
    }
  </DataTable>
}
