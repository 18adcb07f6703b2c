// One week across the whole firm, for payroll to chase and close.
import calls
import icons { Icon }
import locale
import router
import time { Date }
import extra/data_table { DataTable, FilterOption, column }
import widgets/dialog
import widgets/toasts
import ../../src/pay_adjustments { AdjustmentTotals }
import ../../src/payroll { PayRow, PayWeek }
import ../../src/people
import ../../src/timesheet { Status }
import ./labels { Overtime, Stat, WeekStatus, status_name }
import ./layout { Shell }
import ./week_parts { WeekPicker }
import ./wording { difference, hours, week_name }

view PayrollScreen(week: Date? = none) at "/payroll" in Shell {
  live overview = await Server.payroll.overview(week)
  live everyone = await Server.people.list()
  live rows = @overview.rows
  live missing = @everyone.filter(person => {
    not person.is_disabled and not @rows.any(row => row.pay.engineer_id == person.id)
  })

  <title>"Payroll"</title>
  <header>
    <hgroup>
      <h1>{week_name(@overview.week)}</h1>
      <p>
        if @overview.is_over {
          "Close each timesheet once all of its leads have approved."
        } else {
          "This week can't be closed until it's over."
        }
      </p>
    </hgroup>
    <a class="button" href="/payroll/settings"><Icon name={icons.settings}/>"Settings"</a>
    <a class="button" href="/payroll/amendments">
      "Amendments"
      if @overview.open_amendments > 0 {
        <span class="badge primary">"{@overview.open_amendments}"</span>
      }
    </a>
    <WeekPicker week={@overview.week} on.pick={router.push("/payroll?week={value}")}/>
  </header>
  if not @overview.overdue.is_empty() {
    <p class="alert warning row">
      "Still to close:"
      for other in @overview.overdue key other.day_number() {
        <a href="/payroll?week={other}">{week_name(other)}</a>
      }
    </p>
  }
  <dl class="stats">
    <Stat label="Regular" minutes={@rows.sum(row => row.pay.regular)}/>
    <Stat label="Overtime" minutes={@rows.sum(row => row.pay.overtime)} is_overtime={true}/>
    <div><dt>"Ready to close"</dt><dd>"{@rows.count(row => row.may_close)}"</dd></div>
    <div>
      <dt>"Closed"</dt><dd>"{@rows.count(row => row.status is :closed)} of {@rows.size}"</dd>
    </div>
  </dl>
  <Adjustments totals={@overview.adjustments}/>
  if not @overview.is_over {
    <p class="alert warning">
      "This week isn't over, so more rows may follow in its adjustments, which list the amendments that are closed during it."
    </p>
  }
  <PayTable overview={@overview} key={"{@overview.week}"}/>
  if not @missing.is_empty() {
    <p class="muted">
      "No hours from {locale.list(@missing.map(person => person.name), list_type: :disjunction)}."
    </p>
  }
}

// Rows that come to zero still move hours between projects or people.
view Adjustments(totals: AdjustmentTotals) {
  if totals.row_count == 0 {
    <p class="muted adjustments">"This week has no adjustments."</p>
  } else {
    <p class="alert primary adjustments">
      "This week has {totals.row_count.with_noun("row", "rows")} of adjustments: "
      "{difference(totals.regular)} regular, {difference(totals.overtime)} overtime."
    </p>
  }
}

view PayTable(overview: PayWeek) {
  live statuses = Status.all
    .filter(it => it != :blank)
    .map(it => FilterOption { value: it.name, label: status_name(it) })
  live columns = [
    column("engineer", "Engineer"),
    column("status", "Status", options: @statuses),
    column("waiting_on", "Waiting on", cell_class: "wrap"),
    column("pay.regular", "Regular", searchable: false),
    column("pay.overtime", "Overtime", searchable: false),
    data_table.actions_column("Actions", width: 110),
  ]
  live table = data_table.table(overview.rows, row => row.pay.engineer_id, @columns)
  live ready = overview.rows.filter(row => row.may_close)

  <DataTable table={@table} label="Timesheets" empty="Nobody has entered hours for this week.">
    view buttons() {
      if overview.rows.any(row => row.status is :closed) {
        <a class="button" href="/exports/{overview.week}" rel="external" download>
          <Icon name={icons.download}/>"Export closed"
        </a>
      }
      <a class="button" href="/exports/{overview.week}/adjustments" rel="external" download>
        <Icon name={icons.download}/>"Export adjustments"
      </a>
      if not @ready.is_empty() {
        <CloseButton rows={@ready} class="primary">"Close all that are ready"</CloseButton>
      }
    }
    view cell(row, field) {
      match field {
        "engineer" => <a class="row-link" href="/payroll/{row.pay.week}/{row.pay.engineer_id}">
          {row.engineer}
        </a>
        "status" => <WeekStatus status={row.status}/>
        "pay.regular" => "{hours(row.pay.regular)}"
        "pay.overtime" => <Overtime minutes={row.pay.overtime}/>
        "actions" => if row.may_close {
          <CloseButton rows={[row]} class="small" aria-label="Close {row.engineer}'s week">
            "Close"
          </CloseButton>
        }
        else => "{@table.cell_text(row, field)}"
      }
    }
  </DataTable>
}

pub view CloseButton(rows: List<PayRow>, children: view(), ...button) {
  live decision = calls.deciding_on(rows.map(row => row.pay))

  <button
    on.click={
      subject = if rows is [only] { "{only.engineer}'s week" } else { "{rows.size} timesheets" }
      detail = "A closed week can never be changed or reopened."
      if await dialog.confirm("Close {subject}?", detail: detail, accept: "Close for good") {
        await Server.payroll.close(@decision.seen)
        toasts.show("You closed {subject}.", kind: :success)
      }
    }
    ...
  >
    <Icon name={icons.lock}/>children()
  </button>
}
