import ./entry { worked }

pub const stamp = Stamp { user_id: "someone", at: Moment.epoch() }

// The threshold is 10 hours. Monday's 8 are on the bridge, so 2 of the tunnel's 4 are overtime.
pub fn submitted_sheet() -> Sheet {
  var sheet = Sheet {
    threshold: 600,
    entries: [worked("bridge", 0, 9, 17), worked("tunnel", 1, 9, 13)],
  }

  sheet.submit(stamp)
  sheet
}

pub fn approved_sheet() -> Sheet {
  var sheet = submitted_sheet()
  for id in ["bridge", "tunnel"] { sheet.decide(id, :approve, stamp) }
  sheet
}

fn with_monday_until(sheet: Sheet, hour: Int) -> Sheet {
  sheet.revised([worked("bridge", 0, 9, hour), worked("tunnel", 1, 9, 13)], 600, stamp)
}

test "a longer Monday raises the tunnel's charge, which has to be approved again" {
  var sheet = with_monday_until(approved_sheet(), 18)
  expect sheet.review("bridge") == :draft and sheet.review("tunnel") == :raised(120)
  expect sheet.events[4..].map(it => it.step) == [:edited, :raised(180)]
  sheet.submit(stamp)
  sheet.decide("bridge", :approve, stamp)
  expect sheet.close(stamp) fails _
  sheet.decide("tunnel", :approve, stamp)
  expect sheet.review("tunnel") == :approved(180)
  sheet.close(stamp)
}

test "an approval stands if the charge falls, but not if it then rises to where it was" {
  shorter = with_monday_until(approved_sheet(), 16)
  expect shorter.charge("tunnel") == 60 and shorter.review("tunnel") == :approved(120)
  expect with_monday_until(shorter, 17).review("tunnel") == :raised(120)
}

test "undoing a correction doesn't bring an approval back" {
  undone = with_monday_until(with_monday_until(approved_sheet(), 18), 17)
  expect undone.review("bridge") == :draft and undone.review("tunnel") == :raised(120)
}

test "saving the same entries, or later work on another project, disturbs nobody" {
  sheet = approved_sheet()
  expect with_monday_until(sheet, 17) == sheet
  longer = sheet.revised(sheet.entries + [worked("dam", 4, 9, 17)], 600, stamp)
  expect longer.reviews == sheet.reviews and not longer.is_fully_approved()
}

test "a lower threshold only ends the approvals whose charge it raises" {
  sheet = approved_sheet()
  lowered = sheet.revised(sheet.entries, 480, stamp)
  expect lowered.review("bridge") == :approved(0) and lowered.review("tunnel") == :raised(120)
}

test "a returned slice keeps its reason, and can't be approved, until it's submitted again" {
  var sheet = approved_sheet()
  sheet.decide("bridge", :send_back("You left at four."), stamp)
  sheet = with_monday_until(sheet, 16)
  expect sheet.review("bridge") == :returned("You left at four.")
  expect sheet.decide("bridge", :approve, stamp) fails _
  sheet.submit(stamp)
  expect sheet.review("bridge") == :submitted and sheet.review("tunnel") == :approved(120)
}

test "a withdrawn project starts afresh, and holds nothing up until it's submitted again" {
  var sheet = approved_sheet()
  sheet.decide("tunnel", :send_back("Not ours."), stamp)
  sheet = sheet.without("1-9", stamp)
  expect sheet.emptied_ids() == ["tunnel"]
  sheet.submit(stamp)
  again = sheet.including([worked("tunnel", 1, 9, 13)], stamp)
  expect again.review("tunnel") == :draft and again.without("1-9", stamp).is_fully_approved()
}

test "an empty week can't be submitted or closed" {
  var sheet = Sheet { threshold: 600 }
  expect sheet.submit(stamp) fails _
  expect sheet.close(stamp) fails _
}

test "a closed week refuses everything" {
  var sheet = approved_sheet()
  sheet.close(stamp)
  expect with_monday_until(sheet, 16) fails _
  expect sheet.decide("bridge", :send_back("Too late."), stamp) fails _
  expect sheet.close(stamp) fails _
}

test "a week takes 300 entries and keeps 500 steps for a project, and no more" {
  minutes = List.filled_by(301, i => Entry {
    id: "{i}",
    project_id: "dam",
    day: 0,
    start: i,
    stop: i + 1,
    minutes: 1,
  })

  expect Sheet { threshold: 100 }.including(minutes[..300], stamp).charge("dam") == 200
  expect Sheet { threshold: 100 }.including(minutes, stamp) fails _

  var sheet = submitted_sheet()
  for _ in 0..300 {
    sheet.decide("bridge", :send_back("Again."), stamp)
    sheet.submit(stamp)
  }

  expect ["bridge", "tunnel"].map(id => sheet.slice(id).events.size) == [500, 1]
}

test "the whole week keeps its latest 500 steps, which push out no project's" {
  var sheet = approved_sheet()
  for threshold in 601..=1101 { sheet = sheet.revised(sheet.entries, threshold, stamp) }
  sheet.close(stamp)
  expect sheet.events.size == 504 and sheet.events[..4] == approved_sheet().events
  expect sheet.events[4].step == :threshold_changed(Recount {
    old_threshold: 602,
    new_threshold: 603,
    old_overtime: 118,
    new_overtime: 117,
  })

  expect sheet.slice("tunnel").events.map(it => it.step) == [:submitted, :approved(120), :closed]
}

test "editing and submitting the bridge over and over doesn't erase who approved the tunnel" {
  var sheet = approved_sheet()
  for i in 0..250 {
    sheet = sheet.including([Entry { ..worked("bridge", 0, 9, 17), note: "{i}" }], stamp)
    sheet.submit(stamp)
  }

  expect sheet.review("tunnel") == :approved(120)
  expect sheet.slice("tunnel").events.map(it => it.step) == [:submitted, :approved(120)]
}

// ## Against a plain model, which knows what project each hour of a short week was worked on

type Site = bridge | tunnel | dam
type Slot = Int where 0 <= it < 9
type Move = work(Slot, Site) | erase(Slot) | set_threshold(Slot) | submit | approve(Site)

data Model {
  hours: List<Site?> = List.filled(9, none),
  threshold: Int = 2,
  approved: Set<Site> = Set(),
  submitted: List<Site?> = List.filled(9, none),
}

fn Model.charge(self, site: Site) -> Int {
  in_order = @hours.filter_map(it => it)
  60 * in_order[min(@threshold, in_order.size)..].count(it => it == site)
}

fn Model.slots(self, site: Site) -> List<Bool> { @hours.map(it => it == site) }

fn Model.may_close(self) -> Bool {
  sites = @hours.filter_map(it => it)
  @hours == @submitted and not sites.is_empty() and sites.all(it => @approved.has(it))
}

// Random moves seldom get a week this far.
const approving_two: List<Move> = [
  :work(0, :bridge), :work(4, :tunnel), :submit, :approve(:bridge), :approve(:tunnel),
]

test "charges, approvals and closing match the model, whatever is done in whatever order" (
  moves: List<Move>,
) {
  var sheet = Sheet { threshold: 120 }, model = Model {}
  for move in approving_two[..each(0, 5)] + moves {
    before = copy model
    match move {
      :work(slot, site) => {
        model.hours[slot] = site
        sheet = sheet.including([worked(site.name, slot / 3, slot % 3, slot % 3 + 1)], stamp)
      }
      :erase(slot) => {
        model.hours[slot] = none
        sheet = sheet.without("{slot / 3}-{slot % 3}", stamp)
      }
      :set_threshold(slot) => {
        model.threshold = slot + 1
        sheet = sheet.revised(sheet.entries, 60 * (slot + 1), stamp)
      }
      :submit => {
        if model.hours.any(it => it is not none) { model.submitted = model.hours }
        sheet.submit(stamp) catch _ {}
      }
      :approve(site) => if sheet.review(site.name).waits_for_lead() {
        sheet.decide(site.name, :approve, stamp)
        model.approved.add(site)
      }
    }

    for site in Site.all {
      if model.slots(site) != before.slots(site) or model.charge(site) > before.charge(site) {
        _ = model.approved.swap_remove(site)
      }

      slice = sheet.slice(site.name)
      expect slice.charge() == model.charge(site) and sheet.charge(site.name) == slice.charge()
      expect slice.regular() + slice.charge() == 60 * model.slots(site).count(it => it)
      expect (slice.review is :approved(_)) == model.approved.has(site)
    }

    expect sheet.is_fully_approved() == model.may_close()
  }
}
