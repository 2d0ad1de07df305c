// Tries panels that touch in any pattern, and are found and painted at any time.
import ./labor { Time, billed_times }
import ./plan { Plan }
import ./samples { row }
import ./tables { Listing }

type Panel = a | b | c | d | e
type Visit = Int where 1 <= it <= 3

// A panel is painted by the visit that finds it at the earliest.
data Dates { found: Visit, painted: Visit? }

data Body { seams: [(Panel, Panel); 5], dates: [Dates; 5] }

fn Body.found(self, panel: Panel) -> Int { @dates[Int(panel)].found }

fn Body.painted(self, panel: Panel) -> Int? { max(try @dates[Int(panel)].painted, @found(panel)) }

fn Body.was_dry_before(self, panel: Panel, other: Panel) -> Bool {
  @painted(panel) is some(visit) and visit <= @found(other) and @painted(other) != visit
}

fn Body.can_share_a_booth(self, x: Panel, y: Panel) -> Bool {
  not @was_dry_before(x, y) and not @was_dry_before(y, x)
}

// Returns those of `among` that a painter can reach from `start`, without meeting dry paint.
fn Body.run_from(self, start: Panel, among: [Panel], seams: [(Panel, Panel)]) -> List<Panel> {
  var run: List<Panel> = [start]
  for _ in Panel.all {
    for (x, y) in seams {
      if not among.has(x) or not among.has(y) or not @can_share_a_booth(x, y) { continue }
      if run.has(x) { run.push_unique(y) }
      if run.has(y) { run.push_unique(x) }
    }
  }

  run
}

fn Body.work_after(self, tables: Tables, visits: Int) -> Plan {
  var work = Plan(tables, [])
  for visit in 1..=visits {
    found = Panel.all.filter(panel => @found(panel) == visit).map(panel => copy panel.name)
    painted = Panel.all.filter(panel => @painted(panel) == visit).map(panel => copy panel.name)
    work = work.revised(tables, found, painted, [])
  }

  work
}

// Returns each panel on the estimate after some visits, in order, and whether its time was cut.
fn Body.lines_after(self, visits: Int) -> List<(Panel, Bool)> {
  tables = Tables(Listing {
    operations: Panel.all.map(panel => row(panel.name, 2, trade: :paint)),
    neighbors: @seams.map(((x, y)) => (copy x.name, copy y.name)),
  })

  work = @work_after(tables, visits)
  var lines = List<(Panel, Bool)>()
  for at, time in billed_times(tables, work.tasks) {
    panel = Panel.from_name(work.tasks[at].operation.id) else panic("only panels are listed")
    lines.push((panel, time.hours < 2))
  }

  lines
}

test "a panel saves time just when its run has an earlier panel" (body: Body) {
  lines = body.lines_after(3)
  for at, (panel, is_cut) in lines {
    wet = Panel.all.filter(other => body.can_share_a_booth(panel, other))
    run = body.run_from(panel, wet, body.seams)
    expect is_cut == lines[..at].any(((earlier, _)) => run.has(earlier))
  }
}

test "every run of panels is paid its masking and mixing at least once" (body: Body) {
  lines = body.lines_after(3)
  for panel in Panel.all {
    run = body.run_from(panel, Panel.all, body.seams)
    expect lines.any(((other, is_cut)) => run.has(other) and not is_cut)
  }
}

test "a later finding never changes the time of a panel that's painted" (body: Body, visit: Visit) {
  at_the_end = body.lines_after(3)
  for (panel, is_cut) in body.lines_after(visit) {
    if body.painted(panel) is some(painted) and painted <= visit {
      expect at_the_end.has((panel, is_cut))
    }
  }
}

// A body whose paint operations include each other, and some trim that isn't paint.
data Shell {
  body: Body,
  inclusions: [(Panel, Panel); 3],  // The first includes the second, if that's an earlier letter.
  has_trim: [Bool; 5],
}

fn Shell.parts_of(self, outer: Panel) -> List<Panel> {
  @inclusions.filter(((x, y)) => x == outer and y.name < x.name).map(pair => pair.1)
}

fn Shell.panels_in(self, outer: Panel) -> List<Panel> {
  @parts_of(outer).flat_map(inner => @panels_in(inner)) + [outer]
}

fn Shell.touch(self, x: Panel, y: Panel) -> Bool {
  (own, other) = (@panels_in(x), @panels_in(y))
  if own.any(panel => other.has(panel)) { return @body.seams.has((x, y)) }
  @body.seams.any(seam => own.has(seam.0) and other.has(seam.1))
}

fn Shell.tables(self) -> Tables {
  panels = Panel.all.map(panel => {
    var includes = @parts_of(panel).map(inner => copy inner.name)
    if @has_trim[Int(panel)] { includes.push("trim") }
    row(panel.name, 2, includes, :paint)
  })

  Tables(Listing {
    operations: panels + [row("trim", 0.5)],
    neighbors: @body.seams.map(((x, y)) => (copy x.name, copy y.name)),
  })
}

test "operations are painted together just when the panels inside them touch" (shell: Shell) {
  tables = shell.tables()
  work = shell.body.work_after(tables, 3)
  var lines = List<(Panel, Time)>()
  for at, time in billed_times(tables, work.tasks) {
    panel = Panel.from_name(work.tasks[at].operation.id) else panic("only panels are found")
    if not time.is_included() { lines.push((panel, time)) }
  }

  billed = lines.map(line => line.0)
  seams = billed.flat_map(x => billed.filter(y => shell.touch(x, y)).map(y => (x, y)))
  for (panel, time) in lines {
    wet = billed.filter(other => shell.body.can_share_a_booth(panel, other))
    run = shell.body.run_from(panel, wet, seams)
    first = billed.first_where(other => run.has(other)) else panic("it's in its own run")
    expect time.reductions.map(cut => cut.reason).filter(reason => reason is :painted_with(_))
      == if first == panel { [] } else { [:painted_with(first.name)] }
  }
}
