const start = MonotonicTime.distant_past() + 1_000_000h

fn at(elapsed: Duration) -> Now {
  Now { steady: start + elapsed, wall: Moment.epoch() + elapsed }
}

// The optional checks x, y and z take off 10, 50 and 10 percent.
fn new_host(rule_text: Str) -> Host {
  names: List<Name> = ["a", "b", "c", "d"]
  penalties: List<(Name, Penalty)> = [("x", 10), ("y", 50), ("z", 10)]
  Host(
    names.map(name => Check(name, max_age: 3s)),
    penalties.map(((name, penalty)) => Optional { check: Check(name, max_age: 3s), penalty }),
    rule.parse(rule_text, names),
    Pace { hold: 2s, ramp: 3s },
  )
}

// Returns each reason's first two words, when only the named checks pass.
fn reasons_for(rule_text: Str, passing: Str) -> Text {
  var machine = new_host(rule_text)
  readings =
    Map.of(passing.words().list(), name => (Text(name), Reading.written(:passed, at(0s).wall)))
  machine.record(readings, at(0s))
  machine.reasons(start).map(each => each.line().words().list()[..2].join(" ")).join(", ")
}

test "a check is critical only if every group around it is short of passes" {
  nested = "all(a, 2 of (b, c, d))"
  expect reasons_for(nested, "b c x y z") == "critical a, tolerated d"
  expect reasons_for(nested, "a b x y z") == "critical c, critical d"
  expect reasons_for("any(all(a, b), all(c, d))", "c d x y z")
    == "recovery host, tolerated a, tolerated b"
}

test "a check that's in two groups is one reason" {
  expect reasons_for("any(all(a, b), all(a, c, d))", "b c d x y z") == "critical a"
}

test "reasons are most serious first, and ties keep the config's order" {
  expect reasons_for("all(any(a, b), c, d)", "b")
    == "critical c, critical d, optional y, optional x, optional z, tolerated a"
  expect reasons_for("any(a, b, c, d)", "b c d y z") == "recovery host, optional x, tolerated a"
}

test "a rejected config is the least serious reason, until a reload is accepted" {
  var machine = new_host("any(a, b, c, d)")
  machine.reject_reload()
  machine.record(Map.of_pairs([("a", Reading.written(:passed, at(0s).wall))]), at(0s))
  expect machine.reasons(start).last_items(2) == [:tolerated("d", :missing), :config_rejected]
  machine.reload(new_host("any(a, b, c, d)"), start)
  expect machine.reasons(start).last() == :tolerated("d", :missing)
}

// The model below is written from the rules, not from the code. It keeps each file's last word and
// time, and looks at the host's health every half second, where the real one looks only at scans.
type Which = a | b | c | d | x | y | z

type Step =
  | all_pass
  | passes(Which)
  | breaks(Which)
  | remove(Which)
  | tick
  | scan_and_tick
  | reload(Plan)

// The configs that a reload changes between. Checks are added, dropped, reordered and moved.
table Plan | rule_text: Str           | max_age: Duration | hold: Duration | ramp: Duration {
  usual    | "all(a, 2 of (b, c, d))" | 3s                | 2s             | 3s
  loose    | "any(b, a)"              | 5s                | 0s             | 1s
  strict   | "all(x, a)"              | 1s                | 4s             | 0s
  patient  | "all(a, 2 of (b, c, d))" | 3s                | 2s             | 3s
  lenient  | "all(x, a)"              | 5s                | 0s             | 1s
}

table grace_of(plan: Plan, which: Which) -> Duration {
  :patient | :a or :b or :c => 1500ms
  :lenient | :a or :x       => 4s
  _        | _              => 0s
}

fn Plan.required(self) -> List<Which> {
  match self {
    :usual | :patient => [:a, :b, :c, :d]
    :loose => [:b, :a]
    :strict | :lenient => [:x, :a]
  }
}

fn Plan.penalties(self) -> List<(Which, Penalty)> {
  match self {
    :usual | :patient => [(:x, 10), (:y, 50), (:z, 10)]
    :loose => [(:y, 20), (:c, 5)]
    :strict => []
    :lenient => [(:b, 20)]
  }
}

fn Plan.has(self, which: Which) -> Bool {
  @required().has(which) or @penalties().any(each => each.0 == which)
}

fn Plan.host(self) -> Host {
  names = @required().map(which => Name(which.name))
  Host(
    @required().map(which => Check(Name(which.name), @max_age, grace_of(self, which))),
    @penalties()
      .map(((which, penalty)) => Optional { check: Check(Name(which.name), @max_age), penalty }),
    rule.parse(@rule_text, names),
    Pace { hold: @hold, ramp: @ramp },
  )
}

data Written { is_pass: Bool, time: Duration }

data Model {
  plan: Plan = :usual,
  began_with: Plan = :usual,  // the plan when the host was last down
  scanned: Map<Which, Written> = Map(),
  last_result: Map<Which, Duration> = Map(),  // when it was written, even if it's been removed
  excused_until: Map<Which, Duration> = Map(),
  time: Duration = 0s,
  healthy_for: Duration? = none,
}

fn Model.passes(self, which: Which) -> Bool {
  @scanned.get(which) is some(file) and file.is_pass and @time - file.time <= @plan.max_age
}

fn Model.counts(self, which: Which) -> Bool { @passes(which) or @excused_until.has(which) }

fn Model.is_healthy(self) -> Bool {
  match @plan {
    :usual | :patient => @counts(:a) and [Which.b, :c, :d].count(which => @counts(which)) >= 2
    :loose => @counts(:a) or @counts(:b)
    :strict | :lenient => @counts(:a) and @counts(:x)
  }
}

fn Model.scan(edit self, files: Map<Which, Written>) {
  passed_before = @plan.required().filter(which => @passes(which))
  @scanned = files
  for which in passed_before { @excused_until[which] = @time + grace_of(@plan, which) }
}

fn Model.end_graces(edit self) {
  for which, file in @scanned { @last_result[which] = file.time }
  @excused_until = Map.of_pairs(@excused_until.filter_map((which, end) => {
    is_over = @time >= end
      or @passes(which)
      or not @plan.required().has(which)
      or @time - @last_result[which] > @plan.max_age
    if is_over { none } else { (which, end) }
  }))
}

fn Model.judge(edit self) {
  @end_graces()
  if @healthy_for is none { @began_with = @plan }
  @healthy_for = if @is_healthy() { @healthy_for else 0s } else { none }
}

fn Model.expected(self) -> Assessment {
  ms = (@healthy_for else return Assessment { verdict: :down, weight: 0 }).ms()
  (hold, ramp) = (@began_with.hold.ms(), @began_with.ramp.ms())
  if ms < hold { return Assessment { verdict: :waiting, weight: 0 } }
  var kept = 100
  for (which, penalty) in @plan.penalties() {
    if not @passes(which) { kept -= penalty }
  }

  if ms >= hold + ramp {
    return Assessment { verdict: if kept == 100 { :ready } else { :degraded }, weight: kept }
  }

  Assessment { verdict: :ramping, weight: max(1, (1 + 99 * (ms - hold) / ramp) * kept / 100) }
}

fn run_beside_model(steps: [Step]) {
  var machine = Plan.usual.host(), model = Model {}, files = Map<Which, Written>()
  for step in steps {
    match step {
      :all_pass => for which in Which.all {
        files[which] = Written { is_pass: true, time: model.time }
      }
      :passes(which) => files[which] = Written { is_pass: true, time: model.time }
      :breaks(which) => files[which] = Written { is_pass: false, time: model.time }
      :remove(which) => _ = files.swap_remove(which)
      :tick => {}
      :scan_and_tick => {
        machine.record(readings_of(files), at(model.time))
        model.scan(files)
        model.judge()
      }
      :reload(plan) => {
        var next = plan.host()
        next.record(readings_of(files), at(model.time))
        machine.reload(next, start + model.time)
        for which in Which.all.filter(each => not model.plan.has(each)) {
          model.scanned.swap_remove(which)
          if files.get(which) is some(file) { model.scanned[which] = file }
        }

        model.plan = plan
        model.judge()
      }
    }

    if step is :tick | :scan_and_tick {
      model.time += 500ms
      model.end_graces()
      model.healthy_for = if model.is_healthy() {
        model.healthy_for.map(so_far => so_far + 500ms)
      } else {
        none
      }
    }

    expect machine.assess(start + model.time) == model.expected()
    expect checks_blamed(machine.reasons(start + model.time))
      == Which.all
        .filter(which => model.plan.has(which) and not model.passes(which))
        .map(which => Text(which.name))
    for which, _ in model.excused_until {
      expect machine.reasons(start + model.time)
        .any(each => each is :tolerated(name, _) and name == which.name)
    }
  }
}

fn readings_of(files: Map<Which, Written>) -> Map<Text, Reading> {
  Map.of_pairs(
    files.map(
      (which, file) => (
        Text(which.name),
        Reading.written(if file.is_pass { :passed } else { :failed("") }, at(file.time).wall),
      )
    )
  )
}

fn checks_blamed(reasons: [Reason]) -> List<Text> {
  reasons
    .filter(each => each is not :waiting(_) | :ramping(_))
    .map(each => Text(each.line().words().list()[1]))
    .sorted()
}

const healthy: List<Step> = [:all_pass, :scan_and_tick]

// Random steps seldom stay healthy for long, so they begin at each point of a recovery.
test "a host agrees with a plain model" (healthy_ticks: u8, steps: List<Step>) {
  run_beside_model(List.filled(healthy_ticks % 14, healthy).flat_map(pair => copy pair) + steps)
}

test "a lapse between two scans starts the recovery again" {
  run_beside_model(healthy + List.filled(each(5, 6), Step.tick) + healthy + healthy)
}

test "two reloads agree with the model, at each point of a recovery and as results expire" {
  recovering = List.filled(each(1, 5, 11), healthy).flat_map(pair => copy pair)
  aging = List.filled(each(0, 3, 7), Step.tick)
  reloads: List<Step> = [:reload(each(Plan.all)), :tick, :reload(each(Plan.all))]
  run_beside_model(recovering + aging + reloads + recovering)
}

test "a host with graces agrees with the model" (healthy_ticks: u8, steps: List<Step>) {
  recovering = List.filled(healthy_ticks % 14, healthy).flat_map(pair => copy pair)
  run_beside_model([Step.reload(each(Plan.patient, Plan.lenient))] + recovering + steps)
}

test "two reloads agree with the model, at each point of a grace" {
  which = each(Which.a, Which.b)
  recovered = [Step.reload(:patient)] + List.filled(11, healthy).flat_map(pair => copy pair)
  failing: List<Step> = [each(Step.breaks(which), Step.remove(which)), :scan_and_tick]
  reloads: List<Step> = [:reload(each(Plan.all)), :reload(each(Plan.all))]
  aging = List.filled(each(0, 1, 2), Step.tick)
  relapse = failing + List.filled(9, Step.scan_and_tick)
  run_beside_model(recovered + failing + aging + reloads + relapse + healthy + relapse)
}
