import ./amendment { amended_until, seen_through }
import ./entry { worked }
import ./sheet { stamp }

fn figures(amended: Sheet) -> List<Text> {
  all_in(amended).map(it => "{it.project_id} {it.regular} {it.overtime}")
}

test "an amendment adjusts each project whose figures moved, even one that it didn't touch" {
  expect figures(amended_until(16)) == ["bridge -60 0", "tunnel 60 -60"]
  expect figures(amended_until(17).including([worked("dam", 4, 9, 10)], stamp)) == ["dam 0 60"]
  expect figures(amended_until(17).without("1-9", stamp)) == ["tunnel -120 -120"]
  noted = Entry { ..worked("bridge", 0, 9, 17), note: "Survey" }
  expect figures(amended_until(17).including([noted], stamp)).is_empty()
}

// ## Against a plain model, which knows what project each hour of a short week was worked on

type Site = bridge | tunnel | dam
type Slot = Int where 0 <= it < 6
type Move = work(Slot, Site) | erase(Slot) | submit | approve(Site) | close | see_through | discard
type Hours = List<Site?>

// The first two hours are regular.
fn counted(hours: Hours, site: Site) -> (Int, Int) {
  in_order = hours.filter_map(it => it)
  split = min(2, in_order.size)
  (60 * in_order[..split].count(it => it == site), 60 * in_order[split..].count(it => it == site))
}

fn slots(hours: Hours, site: Site) -> List<Bool> { hours.map(it => it == site) }

test "however a week is amended, what's been paid is a fresh count of what was approved" (
  moves: List<Move>,
) {
  var closed_hours: Hours = [some(:bridge), none, some(:bridge), some(:tunnel), none, some(:tunnel)]
  entries =
    [0, 2, 3, 5].map(slot => worked(if slot < 3 { "bridge" } else { "tunnel" }, slot, 9, 10))
  var closed = seen_through(Sheet { threshold: 120, entries })
  var paid = Site.all.map(site => counted(closed_hours, site))
  var amended = closed.amended("Wrong."), hours = copy closed_hours, submitted = copy closed_hours
  var approved = Set.of([Site.bridge, Site.tunnel])
  for move in moves.flat_map(it => if it is :see_through { seeing_through } else { [it] }) {
    before = copy hours
    match move {
      :work(slot, site) => {
        hours[slot] = site
        amended = amended.including([worked(site.name, slot, 9, 10)], stamp)
      }
      :erase(slot) => {
        hours[slot] = none
        amended = amended.without("{slot}-9", stamp)
      }
      :submit => {
        if hours != closed_hours { submitted = hours }
        amended.submit(stamp) catch _ {}
      }
      :approve(site) => if amended.review(site.name).waits_for_lead() {
        amended.decide(site.name, :approve, stamp)
        approved.add(site)
      }
      :close | :discard | :see_through => {
        if move is :close {
          amended.close(stamp) catch _ {}
          is_ready = hours == submitted and hours.filter_map(it => it).all(it => approved.has(it))
          expect amended.is_closed == (is_ready and hours != closed_hours)
          if not amended.is_closed { continue }
          for it in all_in(amended) {
            site = Site.from_name(it.project_id) else panic("that's one of the sites")
            paid[Int(site)] = (paid[Int(site)].0 + it.regular, paid[Int(site)].1 + it.overtime)
          }

          closed = amended
          closed_hours = hours
        }

        expect paid == Site.all.map(site => counted(closed_hours, site))
        amended = closed.amended("Wrong again.")
        hours = closed_hours
        submitted = closed_hours
        approved = Set.of(closed_hours.filter_map(it => it))
        continue
      }
    }

    approved.retain(site => {
      slots(hours, site) == slots(before, site)
        and counted(hours, site).1 <= counted(before, site).1
    })
  }
}

// Random moves seldom get an amendment this far.
const seeing_through: List<Move> = [
  :submit, :approve(:bridge), :approve(:tunnel), :approve(:dam), :close,
]
