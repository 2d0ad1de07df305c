// Tries panels that touch in any pattern, and are found and painted at any time.
import ./labor { billed_times }
import ./plan { Plan }
import ./samples { row }
import ./tables { Listing }

type Panel = a | b | c | d | e
type Visit = Int where 1 <= it <= 3

// A panel is painted by the visit that finds it at the earliest.
data Dates { found: Visit, painted: Visit? }

data Body { seams: [(Panel, Panel); 5], dates: [Dates; 5] }

fn Body.found(self, panel: Panel) -> Int { @dates[Int(panel)].found }

fn Body.painted(self, panel: Panel) -> Int? { max(try @dates[Int(panel)].painted, @found(panel)) }

fn Body.was_dry_before(self, panel: Panel, other: Panel) -> Bool {
  @painted(panel) is some(visit) and visit <= @found(other) and @painted(other) != visit
}

fn Body.can_share_a_booth(self, x: Panel, y: Panel) -> Bool {
  not @was_dry_before(x, y) and not @was_dry_before(y, x)
}

// Returns those of `among` that a painter can reach from `start`, without meeting dry paint.
fn Body.run_from(self, start: Panel, among: [Panel]) -> List<Panel> {
  var run: List<Panel> = [start]
  for _ in Panel.all {
    for (x, y) in @seams {
      if not among.has(x) or not among.has(y) or not @can_share_a_booth(x, y) { continue }
      if run.has(x) { run.push_unique(y) }
      if run.has(y) { run.push_unique(x) }
    }
  }

  run
}

// Returns each panel on the estimate after some visits, in order, and whether its time was cut.
fn Body.lines_after(self, visits: Int) -> List<(Panel, Bool)> {
  tables = Tables(Listing {
    operations: Panel.all.map(panel => row(panel.name, 2, trade: :paint)),
    neighbors: @seams.map(((x, y)) => (copy x.name, copy y.name)),
  })

  var work = Plan(tables, [])
  for visit in 1..=visits {
    found = Panel.all.filter(panel => @found(panel) == visit).map(panel => copy panel.name)
    painted = Panel.all.filter(panel => @painted(panel) == visit).map(panel => copy panel.name)
    work = work.revised(tables, found, painted, [])
  }

  var lines = List<(Panel, Bool)>()
  for at, time in billed_times(tables, work.tasks) {
    panel = Panel.from_name(work.tasks[at].operation.id) else panic("only panels are listed")
    lines.push((panel, time.hours < 2))
  }

  lines
}

test "a panel saves time just when its run has an earlier panel" (body: Body) {
  lines = body.lines_after(3)
  for at, (panel, is_cut) in lines {
    run = body.run_from(panel, Panel.all.filter(other => body.can_share_a_booth(panel, other)))
    expect is_cut == lines[..at].any(((earlier, _)) => run.has(earlier))
  }
}

test "every run of panels is paid its masking and mixing at least once" (body: Body) {
  lines = body.lines_after(3)
  for panel in Panel.all {
    run = body.run_from(panel, Panel.all)
    expect lines.any(((other, is_cut)) => run.has(other) and not is_cut)
  }
}

test "a later finding never changes the time of a panel that's painted" (body: Body, visit: Visit) {
  at_the_end = body.lines_after(3)
  for (panel, is_cut) in body.lines_after(visit) {
    if body.painted(panel) is some(painted) and painted <= visit {
      expect at_the_end.has((panel, is_cut))
    }
  }
}
