// One project's hours, week by week and engineer by engineer.
import locale
import time { Date }
import extra/data_table { DataTable, column }
import ../../src/project_hours { Report, SliceRow }
import ./bars { percent }
import ./labels { Overtime, ReviewBadge, Stat }
import ./layout { Shell }
import ./wording { days_after, hours, week_name }

view ProjectScreen(id: Text, until: Date? = none) at "/projects/{id}" in Shell {
  live report = await Server.project_hours.report(id, until)
  live first = @report.weeks[0]
  live days = @report.weeks.size * 7

  <title>{@report.project.name}</title>
  <header>
    <hgroup>
      <h1>{@report.project.name}</h1>
      <p>
        "{@report.project.code}, led by {@report.lead} · {locale.date(@first)} – {locale.date(days_after(@first, @days - 1))}"
      </p>
    </hgroup>
    <a class="button" href="/projects/{id}?until={days_after(@first, -1)}">"Earlier"</a>
    if not @report.is_latest {
      <a class="button" href="/projects/{id}?until={days_after(@first, 2 * @days - 1)}">"Later"</a>
    }
  </header>
  if not @report.being_amended.is_empty() {
    <p class="alert row">
      "Open amendments, which don't count here until they're closed:"
      for it in @report.being_amended key "{it.id.week} {it.id.engineer_id}" {
        <a href="/projects/{id}/{it.id.week}/{it.id.engineer_id}">
          "{it.engineer}, {week_name(it.id.week)}"
        </a>
      }
    </p>
  }
  <dl class="stats">
    <Stat label="Regular" minutes={@report.rows.sum(row => row.regular)}/>
    <Stat label="Overtime charge" minutes={@report.rows.sum(row => row.charge)} is_overtime={true}/>
    <Stat
      label="Not yet approved"
      minutes={worked(@report.rows.filter(row => row.review is not :approved(_)))}
    />
  </dl>
  if not @report.rows.is_empty() { <Chart report={@report}/> }
  <SliceTable rows={@report.rows}/>
}

fn worked(rows: [SliceRow]) -> Int { rows.sum(row => row.regular + row.charge) }

// Each week has a column, with its overtime hatched at the top.
view Chart(report: Report) {
  live by_week = report.weeks.map(week => report.rows.filter(row => row.id.week == week))
  live tallest = max(1, @by_week.map(rows => worked(rows)).max() else 0)

  <ol class="chart color-{report.project.color}" aria-label="Hours in each week">
    for i, rows in @by_week key i {
      (total, charge) = (worked(rows), rows.sum(row => row.charge))
      <li tabindex="0" data-tip="{hours(total - charge)} regular, {hours(charge)} overtime">
        <div class="plot">
          if total > 0 {
            <span class="total wide-only">{hours(total)}</span>
            <div class="column" style.height="{percent(total, @tallest)}%">
              <div class="overtime" style.height="{percent(charge, total)}%"></div>
            </div>
          }
        </div>
        {locale.date(report.weeks[i], :month_and_day)}
      </li>
    }
  </ol>
}

view SliceTable(rows: List<SliceRow>) {
  live columns = [
    column("engineer", "Engineer", filter: true),
    column("id.week", "Week", searchable: false),
    column("review", "Status", searchable: false),
    column("regular", "Regular", searchable: false),
    column("charge", "Overtime charge", searchable: false),
  ]
  live table = data_table.table(rows, row => "{row.id.week} {row.id.engineer_id}", @columns)

  <DataTable table={@table} label="Hours" empty="Nobody worked on this project in these weeks.">
    view cell(row, field) {
      match field {
        "engineer" => <a
          class="row-link"
          href="/projects/{row.id.project_id}/{row.id.week}/{row.id.engineer_id}"
        >
          {row.engineer}
        </a>
        "id.week" => "{week_name(row.id.week)}"
        "review" => if row.is_amended {
          <span class="badge warning">"Amended"</span>
        } else if row.is_closed {
          <span class="badge">"Closed"</span>
        } else {
          <ReviewBadge review={row.review}/>
        }
        "regular" => "{hours(row.regular)}"
        else => <Overtime minutes={row.charge}/>
      }
    }
  </DataTable>
}
