// What's waiting for a lead, and any one slice with its history.
import icons { Icon }
import time { Date }
import ../../src/ids { SliceId }
import ../../src/approvals { ShownSlice }
import ./layout { Shell }
import ./slice_card { SliceCard }
import ./week_parts { History }

view ApprovalsScreen() at "/approvals" in Shell {
  live waiting = await Server.approvals.waiting()
  live waiting_count = await Server.approvals.waiting_count()

  <title>"Approvals"</title>
  <hgroup>
    <h1>"Approvals"</h1>
    <p>
      "Overtime is worked out across each engineer's whole week. Your project is charged for the part that was worked on it."
    </p>
  </hgroup>
  if @waiting.is_empty() {
    <div class="empty">
      <Icon name={icons.check_check}/>
      <p>"Nothing is waiting for you."</p>
      <a href="/projects">"See earlier weeks under Projects"</a>
    </div>
  }
  for slice in @waiting key key_of(slice.submission.id) { <SliceCard slice={slice}/> }
  if @waiting_count is some(count) and count > @waiting.size {
    <p class="alert">"{count - @waiting.size} more will be listed as you decide on these."</p>
  }
}

fn key_of(id: SliceId) -> Text { "{id.week} {id.engineer_id} {id.project_id}" }

view SliceScreen(
  project_id: Text,
  week: Date,
  engineer_id: Text,
  edit back: Int = 1,
) at "/projects/{project_id}/{week}/{engineer_id}" in Shell {
  live slice = await Server.approvals.one(SliceId { week, engineer_id, project_id })
  live earlier = await Server.approvals.earlier(SliceId { week, engineer_id, project_id }, @back)

  <title>"{@slice.engineer} on {@slice.project.name}"</title>
  <header>
    <h1>{@slice.project.name}</h1>
    <a class="button" href="/projects/{project_id}">"All of its hours"</a>
  </header>
  <SliceWithHistory slice={@slice}/>
  if @earlier is some(earlier) {
    <section class="stack">
      <header>
        <h2>
          if earlier.slice.submission.last_closed is none {
            "As first closed"
          } else {
            "An earlier amendment"
          }
        </h2>
        if not earlier.is_oldest { <button on.click={@back += 1}>"Earlier"</button> }
        if @back > 1 { <button on.click={@back -= 1}>"Later"</button> }
      </header>
      <SliceWithHistory slice={earlier.slice}/>
    </section>
  }
}

view SliceWithHistory(slice: ShownSlice) {
  <SliceCard slice={slice}/>
  <History events={slice.events} is_amendment={slice.submission.last_closed is not none}/>
}
