import server/scenarios
import ./approvals { ShownSlice }
import ./firm_settings { Hours }
import ./main { play }
import ./office { Office, approve_all, closing, last_week, set_zone, week_of }
import ./payroll { OneWeek }
import ./people
import ./projects { change_project }
import ./sheet { approved_sheet }

// All that anyone is shown of Ann's last week.
data Views { own: Timesheet, for_payroll: OneWeek, slices: List<ShownSlice>, exported: Text }

fn Views.new(office: Office) -> Views {
  Office { ann, pat, ann_id, bridge, tunnel, .. } = office
  Views {
    own: week_of(ann),
    for_payroll: pat.send(Server.payroll.one(last_week, ann_id)),
    slices: [bridge, tunnel].map(project_id => {
      pat.send(Server.approvals.one(office.slice_on(project_id)))
    }),
    exported: pat.get("/exports/{last_week}").body,
  }
}

type Site = bridge | tunnel
type Person = ann | lena | theo

// Renaming a project isn't here, since README.md has its new name show in closed weeks.
type Change =
  | hand_over(Site, Person)
  | name_deputy(Site, Person?)
  | set_archived(Site, Bool)
  | set_threshold(Hours)
  | move_to_berlin

type Changes = List<Change> where it.size <= 6

test "a closed week reads the same, whatever payroll then changes in the firm" (changes: Changes)
    with scenarios {
  play(() => {
    office = Office.with_week_approved()
    Office { pat, ann_id, lena_id, theo_id, bridge, tunnel, .. } = office
    (sites, leads) = ([bridge, tunnel], [ann_id, lena_id, theo_id])
    pat.send(closing(pat))
    closed = Views(office)
    for change in changes {
      match change {
        :hand_over(site, person) => {
          change_project(pat, sites[Int(site)], it => {
            if it.deputy_id == leads[Int(person)] { it.deputy_id = it.lead_id }
            it.lead_id = leads[Int(person)]
          })
        }
        :name_deputy(site, person) => change_project(pat, sites[Int(site)], it => {
          deputy_id = person.map(chosen => leads[Int(chosen)])
          if deputy_id != it.lead_id { it.deputy_id = deputy_id }
        })
        :set_archived(site, is_archived) => {
          change_project(pat, sites[Int(site)], it => it.is_archived = is_archived)
        }
        :set_threshold(hours) => pat.send(Server.firm_settings.set_threshold(last_week, hours, 0))
        :move_to_berlin => set_zone(pat, "Europe/Berlin")
      }

      expect Views(office) == closed
    }

    pat.send(Server.people.set_disabled(lena_id, true))
    expect Views(office) == closed
  })
}

test "a slice that has to be approved again names the new lead, and then keeps them"
    with scenarios {
  play(() => {
    office = Office.with_week_approved()
    Office { ann, lena, pat, lena_id, theo_id, tunnel, .. } = office
    change_project(pat, tunnel, it => it.lead_id = lena_id)
    office.correct_monday("08:00-18:00")
    expect week_of(ann).slices[1].approver == :person("Lena")
    approve_all(lena)
    change_project(pat, tunnel, it => it.lead_id = theo_id)
    expect week_of(ann).slices[1].approver == :person("Lena")
  })
}

test "an approval that isn't in the history is put in nobody's name" {
  expect approver_of(State {}, "ann", Sheet { ..approved_sheet(), events: [] }, [], "bridge")
    == :unrecorded
}
