// Every open amendment, for payroll to chase and close.
import calls
import icons { Icon }
import extra/data_table { DataTable, column }
import widgets/dialog
import widgets/toasts
import ../../src/amendment_closing { OpenAmendment }
import ./labels { WeekStatus }
import ./layout { Shell }
import ./wording { difference, week_name }

view AmendmentsScreen() at "/payroll/amendments" in Shell {
  live rows = await Server.amendment_closing.list()
  live columns = [
    column("engineer", "Engineer"),
    column("pay.week", "Week", searchable: false),
    column("pay.reason", "Reason", cell_class: "wrap"),
    column("status", "Status", searchable: false),
    column("waiting_on", "Waiting on", cell_class: "wrap"),
    column("regular", "Regular", searchable: false),
    column("overtime", "Overtime", searchable: false),
    data_table.actions_column("Actions", width: 110),
  ]
  live table = data_table.table(@rows, row => "{row.pay.week} {row.pay.engineer_id}", @columns)

  <title>"Amendments"</title>
  <header>
    <hgroup>
      <h1>"Open amendments"</h1>
      <p>"Each is paid in the adjustments of the week during which it's closed."</p>
    </hgroup>
    <a class="button" href="/payroll">"All timesheets"</a>
  </header>
  <DataTable table={@table} label="Amendments" empty="No amendments are open.">
    view cell(row, field) {
      (week, engineer_id) = (row.pay.week, row.pay.engineer_id)
      match field {
        "engineer" => <a
          class="row-link"
          href="/payroll/{week}/{engineer_id}?version={row.pay.version}"
        >
          {row.engineer}
        </a>
        "pay.week" => "{week_name(week)}"
        "status" => <WeekStatus status={row.status}/>
        "regular" => "{difference(row.regular)}"
        "overtime" => "{difference(row.overtime)}"
        "actions" => if row.status is :approved {
          <CloseAmendmentButton row={row} class="small" aria-label="Close {name_of(row)}">
            "Close"
          </CloseAmendmentButton>
        }
        else => "{@table.cell_text(row, field)}"
      }
    }
  </DataTable>
}

fn name_of(row: OpenAmendment) -> Text { "{row.engineer}'s amendment to {week_name(row.pay.week)}" }

pub view CloseAmendmentButton(row: OpenAmendment, children: view(), ...button) {
  live decision = calls.deciding_on(row.pay)

  <button
    on.click={
      subject = name_of(row)
      detail = "The difference is {difference(row.regular)} of regular time and {difference(row.overtime)} of overtime. A closed amendment can never be changed."
      if await dialog.confirm("Close {subject}?", detail: detail, accept: "Close for good") {
        await Server.amendment_closing.close(@decision.seen)
        toasts.show("You closed {subject}.", kind: :success)
      }
    }
    ...
  >
    <Icon name={icons.lock}/>children()
  </button>
}
