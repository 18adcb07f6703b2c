// One engineer's week on one project, with its lead's buttons.
import avatar { Avatar }
import calls
import icons { Icon }
import widgets/dialog { Dialog }
import widgets/toasts
import ../../src/approvals { ShownSlice }
import ../../src/review { Reason }
import ../../src/timesheet { ShownEntry }
import ./labels { ProjectName, ReviewBadge, Stat }
import ./wording { day_name, hours, times, week_name }

pub view SliceCard(slice: ShownSlice) {
  live submission = slice.submission

  <article class="card stack slice-card">
    <div class="row">
      <Avatar name={slice.engineer}/>
      <hgroup>
        <h2>{slice.engineer}</h2>
        <p>
          <ProjectName project={slice.project}/>
          " · "
          <span class="week">{week_name(@submission.id.week)}</span>
        </p>
      </hgroup>
      <div class="row">
        if @submission.last_closed is not none { <span class="badge warning">"Amendment"</span> }
        if slice.is_closed { <span class="badge">"Closed"</span> }
        if not slice.entries.is_empty() { <ReviewBadge review={@submission.review}/> }
      </div>
    </div>
    if @submission.review is :raised(approved_charge) {
      <RiseNotice slice={slice} approved_charge={approved_charge}/>
    } else if @submission.review is :returned(reason) {
      <p class="alert danger">"Returned: “{reason}”"</p>
    }
    if @submission.last_return is some(it) {
      <p class="alert warning last-return">
        "{it.person} returned these hours earlier: “{it.reason}”"
      </p>
    }
    if @submission.last_closed is some(last_closed) {
      <div class="comparison">
        <div class="stack last-closed">
          <h3>
            if slice.is_closed { "Before it" } else { "As last closed" }
          </h3>
          <Compared entries={slice.last_closed_entries} others={slice.entries} mark="Removed"/>
          <div class="summary">
            <Figures regular={last_closed.regular} charge={last_closed.charge}/>
          </div>
        </div>
        <div class="stack amended">
          <h3>"As amended"</h3>
          <Compared entries={slice.entries} others={slice.last_closed_entries} mark="New"/>
          <Summary slice={slice}/>
        </div>
      </div>
    } else {
      <div class="body">
        <ul>
          for entry in slice.entries { <EntryLine entry={entry}/> }
        </ul>
        <Summary slice={slice}/>
      </div>
    }
  </article>
}

// An amendment inherits an approval that may be older than the figures in its columns. So until it
// has one of its own, the charge is compared with the one that was last closed.
view RiseNotice(slice: ShownSlice, approved_charge: Int) {
  live charge = slice.submission.charge
  live is_approved_here = slice.events.any(it => it.step is :approved(_))
  live closed_charge = if @is_approved_here { none } else { slice.submission.last_closed?.charge }

  <p class="alert warning">
    if @closed_charge is some(closed_charge) {
      "The charge for these hours was {hours(closed_charge)} as last closed. "
    } else {
      "These hours were approved with a charge of {hours(approved_charge)}. "
    }
    "They haven't changed, but "
    if @charge > (@closed_charge else approved_charge) {
      "something else in the week has, and the charge is now {hours(@charge)}."
    } else {
      "the charge has moved since, both up and down, and is now {hours(@charge)}. Every rise needs a new approval."
    }
  </p>
}

view Summary(slice: ShownSlice) {
  <div class="stack summary">
    <Figures regular={slice.submission.regular} charge={slice.submission.charge}/>
    <Decision slice={slice}/>
  </div>
}

view Figures(regular: Int, charge: Int) {
  <dl>
    <Stat label="Worked" minutes={regular + charge}/>
    <Stat label="Regular" minutes={regular}/>
    <Stat label="Overtime charge" minutes={charge} is_overtime={true}/>
  </dl>
}

// One side of an amendment. An entry is marked if the other side doesn't have it.
view Compared(entries: List<ShownEntry>, others: List<ShownEntry>, mark: Str) {
  if entries.is_empty() { <p class="muted">"No hours on this project."</p> }
  <ul>
    for entry in entries {
      <EntryLine entry={entry}>
        if not others.any(it => it.shift == entry.shift) {
          <span class="badge primary">{mark}</span>
        }
      </EntryLine>
    }
  </ul>
}

view EntryLine(entry: ShownEntry, children: view()) {
  <li>
    <span class="date">{day_name(entry.shift.date)}</span>
    <span class="times muted">{times(entry.shift)}</span>
    <span class="note">{entry.shift.note}</span>
    children()
    if entry.overtime > 0 {
      <span class="badge warning">"{hours(entry.overtime)} overtime"</span>
    }
    <span class="length">{hours(entry.regular + entry.overtime)}</span>
  </li>
}

view Decision(slice: ShownSlice) {
  live decision = calls.deciding_on(slice.submission)
  live subject = "{slice.engineer}'s hours on {slice.project.name}"
  var is_returning = false

  <div class="row decision">
    if slice.may_return {
      <button aria-label="Return {@subject}" on.click={@is_returning = true}>
        <Icon name={icons.undo_2}/>"Return"
      </button>
    }
    if slice.may_approve {
      <button
        class="primary"
        aria-label="Approve {@subject}"
        on.click={
          notice = "You approved {@subject}."
          await Server.approvals.approve(@decision.seen)
          toasts.show(notice, kind: :success)
        }
      >
        <Icon name={icons.check}/>"Approve"
      </button>
    }
  </div>
  if @is_returning {
    <ReturnDialog
      subject={@subject}
      on.close={@is_returning = false}
      on.send={
        notice = "You returned {@subject}."
        await Server.approvals.send_back(@decision.seen, value)
        toasts.show(notice)
        @is_returning = false
      }
    />
  }
}

view ReturnDialog(subject: Str, on.send: Reason, on.close) {
  fn send(reason: Reason) { await on.send(reason) }

  <Dialog aria-label="Return these hours" on.close={on.close()}>
    <form on.submit={await send(form)}>
      <h2>"Return {subject}?"</h2>
      <div>
        <label>
          "What needs to change?" <textarea name="reason" required autofocus></textarea>
        </label>
      </div>
      <footer>
        <button type="button" on.click={on.close()}>"Cancel"</button>
        <button class="primary">"Return them"</button>
      </footer>
    </form>
  </Dialog>
}
