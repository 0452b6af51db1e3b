// Compares the whole server with a plain model of the spec, on drawn actions.
import json
import time
import server/scenarios { TestClient, day, kill, move_clock, power_loss, start, stored_rows, wait }
import /src/main { with_server }
import ./helpers {
  Sent, add_gateway, forgotten, now, register, report, rotate, set_settling, sign_up, statuses,
  sweep, versions, without_times, write_off,
}

type Who = cron | web | batch

// Each action takes a minute, so these dates often tie, and one that's ahead stays so for a while.
table When        | minutes: Int {
  two_hours_ago   | -120
  an_hour_ago     | -60
  a_minute_ago    | -1
  just_now        | 0
  a_minute_ahead  | 1
  a_little_ahead  | 2
  as_far_as_taken | 5
  too_far_ahead   | 6
}

// A wait never ends near the start of a minute, when the server is compared with the model.
table Wait          | seconds: Int {
  no_wait           | 0
  under_a_minute    | 30
  a_few_minutes     | 150
  half_an_hour      | 1_830
  past_the_deadline | 9_030
}

data Seen { who: Who, is_newest: Bool, when: When }

type Action =
  | begin
  | see(Seen)
  | see_two(Seen, Seen)
  | slip_and_move(Who, When, When)  // in two reports, a minute apart
  | all_move(but: Who?)
  | resend(which: u8)  // an earlier report, under its idempotency key
  | give_up(Who)
  | take_back(Who)
  | forget(Who)
  | sweep(since: When, only: Who?, is_preview: Bool)  // by the first letter of that name
  | set_time(Wait)
  | set_own_time(Who, Wait?)
  | a_minute_passes
  | delete
  | an_hour_passes
  | crash

type Actions = List<Action> where it.size <= 24

// A use's two times, in seconds. One that's dated ahead counts from just after its minute began, so
// it can tie only with others in its report, and then their dates decide.
data ModelUse { who: Who, version: Int, dated: Int, counted: Int }

// The spec's rules for one credential, over a list of every use. It calls nothing of the server's,
// and each action returns the status that the server should.
data Model {
  minute: Int = 0,
  valid: List<Int> = [1],
  deadline_minute: Int = 0,
  uses: List<ModelUse> = [],
  written_off: List<Who> = [],
  seconds: Int = 0,
  own_seconds: Map<Who, Int> = Map(),
  moved_at: Map<Who, Int> = Map(),  // in seconds, as is the next
  caught_up_at: Int = 0,
}

fn Model.newest(self) -> Int { @valid[@valid.size - 1] }
fn Model.is_rotating(self) -> Bool { @valid.size == 2 }
fn Model.known(self) -> List<Who> { Who.all.filter(who => @uses.any(each => each.who == who)) }
fn Model.time_of(self, who: Who) -> Int { @own_seconds.get(who) else @seconds }

fn Model.stragglers(self) -> List<Who> {
  @known().filter(who => @status(who) is "unmoved" | "settling")
}

fn Model.version_in(self, seen: Seen) -> Int {
  if seen.is_newest { @newest() } else { max(@newest() - 1, 1) }
}

fn Model.is_on_newest(self, who: Who) -> Bool {
  new = @uses.filter(each => each.who == who and each.version == @newest())
  older = @uses.filter(each => each.who == who and each.version < @newest())
  not new.is_empty() and older.all(slip => {
    new.any(move => move.dated > slip.dated)
      and new.any(move => (move.counted, move.dated) > (slip.counted, slip.dated))
  })
}

// For a client that's on the newest version.
fn Model.settles_at(self, who: Who) -> Int {
  older = @uses.filter(each => each.who == who and each.version < @newest())
  starts = older.map(slip => slip.counted) + [@moved_at.get(who) else panic("it has moved")]
  (starts.max() else panic("there's a start")) + @time_of(who)
}

fn Model.status(self, who: Who) -> Str {
  if @is_on_newest(who) {
    if not @is_rotating() or @time_of(who) == 0 or @settles_at(who) <= @minute * 60 {
      return "moved"
    }

    if not @written_off.has(who) { return "settling" }
  }

  if @written_off.has(who) { "written_off" } else { "unmoved" }
}

fn Model.retires_at(self) -> Int {
  awaited = @known().filter(who => not @written_off.has(who))
  if @known().is_empty() or not awaited.all(who => @is_on_newest(who)) {
    return @deadline_minute * 60
  }

  ends = awaited.filter(who => @time_of(who) > 0).map(who => max(@settles_at(who), @caught_up_at))
  min(ends.max() else @minute * 60, @deadline_minute * 60)
}

fn Model.settle(edit self) {
  if @retires_at() <= @minute * 60 { @valid = [@newest()] }
}

fn Model.begin(edit self, deadline_minute: Int) -> Int {
  if @is_rotating() { return 409 }
  @valid.push(@newest() + 1)
  @deadline_minute = deadline_minute
  @written_off = []
  201
}

fn Model.see(edit self, uses: [Seen]) -> Int {
  if uses.any(seen => seen.when.minutes > 5) { return 400 }
  elsewhere = Who.all.filter(who => not @is_on_newest(who))
  for seen in uses {
    dated = (@minute + seen.when.minutes) * 60
    counted = min(dated, @minute * 60 + 1)
    @uses.push(ModelUse { who: seen.who, version: @version_in(seen), dated, counted })
  }

  for who in elsewhere {
    if @is_on_newest(who) { @moved_at[who] = @minute * 60 }
  }

  200
}

fn Model.set_own_time(edit self, who: Who, wait: Wait?) -> Int {
  if not @known().has(who) { return 404 }
  @own_seconds.retain((other, _) => other != who)
  if wait is some(own) { @own_seconds[who] = own.seconds }
  200
}

fn Model.set_written_off(edit self, who: Who, is_written_off: Bool) -> Int {
  if not @known().has(who) { return 404 }
  if not @is_rotating() { return 409 }
  @written_off.retain(other => other != who)
  if is_written_off { @written_off.push(who) }
  200
}

fn Model.forget(edit self, who: Who) -> Int {
  if not @known().has(who) { return 404 }
  if @is_rotating() and @stragglers().has(who) { return 409 }
  @uses.retain(each => each.who != who)
  @own_seconds.retain((other, _) => other != who)
  @written_off.retain(other => other != who)
  204
}

// Returns the clients that it forgets, or none if it's refused.
fn Model.sweep(edit self, since: When, only: Who?) -> List<Text>? {
  if since.minutes > 0 { return none }
  var gone = List<Text>()
  for who in @known() {
    is_heard = @uses.any(each => each.who == who and each.counted >= (@minute + since.minutes) * 60)
    if not is_heard and (only else who) == who and @forget(who) == 204 { gone.push(who.name) }
  }

  gone.sorted()
}

fn Model.delete(edit self) -> Int {
  if @is_rotating() and not @stragglers().is_empty() { return 409 }
  self = Model { minute: @minute, caught_up_at: @caught_up_at }
  204
}

// One of the server's credentials, beside its model.
data Pair {
  owner: TestClient,
  gateway: TestClient,
  path: Text,
  began: Moment,
  model: Model,
  accepted: List<(TestClient, List<Sent>)> = [],  // each report, and a gateway that has its key
}

fn Pair.at(self, minute: Int) -> Moment { @began + 1m * minute }

fn Pair.pass(edit self, minutes: Int) {
  @model.minute += minutes

  // A job may take two seconds to notice that the clock has jumped.
  move_clock(@at(@model.minute) - 3s - now())
  wait(3s + 1ms)
  @model.settle()
}

fn Pair.see(edit self, uses: [Seen]) {
  sent = uses.map(seen => Sent {
    client: seen.who.name,
    version: @model.version_in(seen),
    at: @at(@model.minute + seen.when.minutes),
  })

  sender = @gateway.with_header("idempotency-key", "minute-{@model.minute}")
  reply = report(sender, @path, sent)
  expect reply.status() == @model.see(uses)
  @model.settle()
  if reply.status() == 200 {
    expect versions(reply) == json.encode(@model.valid)
    @accepted.push((sender, sent))
  }
}

fn Pair.act(edit self, action: Action) {
  match action {
    :begin => {
      deadline = @model.minute + 2 * 61  // Two hours and two actions reach it exactly.
      expect rotate(@owner, @path, @at(deadline)).status() == @model.begin(deadline)
    }
    :see(one) => @see([one])
    :see_two(one, other) => @see([one, other])
    :slip_and_move(who, slipped, moved) => {
      @see([Seen { who, is_newest: false, when: slipped }])
      @pass(1)
      @see([Seen { who, is_newest: true, when: moved }])
    }
    :all_move(but) => {
      movers = Who.all.filter(who => but != who)
      @see(movers.map(who => Seen { who, is_newest: true, when: :just_now }))
    }
    :resend(which) => if not @accepted.is_empty() {
      (sender, sent) = @accepted[Int(which) % @accepted.size]
      expect versions(report(sender, @path, sent)) == json.encode(@model.valid)
    }
    :give_up(who) => {
      expect write_off(@owner, @path, who.name).status() == @model.set_written_off(who, true)
    }
    :take_back(who) => {
      reply = @owner.delete("{@path}/write-offs?client={who.name}")
      expect reply.status() == @model.set_written_off(who, false)
    }
    :forget(who) => {
      expect @owner.delete("{@path}/clients?client={who.name}").status() == @model.forget(who)
    }
    :sweep(since, only, is_preview) => {
      prefix = only.map(who => copy who.name[..1])
      reply = sweep(@owner, @path, prefix, @at(@model.minute + since.minutes), is_preview)
      var swept = copy @model
      match swept.sweep(since, only) {
        some(names) => expect forgotten(reply) == names
        none => expect reply.status() == 400
      }

      if not is_preview { @model = swept }
    }
    :set_time(chosen) => {
      expect set_settling(@owner, @path, chosen.seconds).status() == 200
      @model.seconds = chosen.seconds
    }
    :set_own_time(who, chosen) => {
      reply = match chosen {
        some(own) => set_settling(@owner, @path, own.seconds, who.name)
        none => @owner.delete("{@path}/settling?client={who.name}")
      }

      expect reply.status() == @model.set_own_time(who, chosen)
    }
    :a_minute_passes => {}
    :delete => {
      status = @owner.delete(@path).status()
      expect status == @model.delete()
      if status == 204 {
        expect @gateway.get("{@path}/versions").status() == 404
        @path = register(@owner)
        @accepted.clear()
      }
    }
    :an_hour_passes => @pass(60)
    :crash => {
      if @model.minute % 2 == 0 { kill() } else { power_loss() }
      move_clock(15s)
      start([])
      @model.caught_up_at = @model.minute * 60 + 15 + 60
    }
  }

  @model.settle()
}

fn compare_with_model(actions: [Action]) {
  with_server(() => {
    ann = sign_up("ann")
    gateway = add_gateway(ann)

    // Nothing that's done to the first credential may touch this one, which has the same clients.
    other = register(ann, "other")
    _ = report(gateway, other, Who.all.map(who => Sent { client: who.name, version: 1 }))
    _ = rotate(ann, other, now() + day * 7)

    var pair = Pair { owner: ann, gateway, path: register(ann), began: now(), model: Model {} }
    for action in actions {
      pair.pass(1)
      pair.act(action)

      Pair { path, model, .. } = pair
      expect versions(gateway.get("{path}/versions")) == json.encode(model.valid)
      expect without_times(statuses(ann, path))
        == model.known().map(who => "{who.name}={model.status(who)}").sorted().join(" ")
      expect ann.get("{path}/stragglers").int_at("stragglers.size") == model.stragglers().size
      expect stored_rows("clients").size == model.known().size + Who.all.size
      if model.is_rotating() {
        retires_at =
          time.parse(ann.get(path).text_at("rotation.retires_at")) else panic("a bad time")
        expect ((retires_at - pair.began).seconds() - model.retires_at()).abs() <= 1
      }
    }

    expect versions(ann.get(other)) == "[1,2]"
    expect statuses(ann, other) == "batch=unmoved cron=unmoved web=unmoved"
  })
}

test "the server agrees with a plain model of the spec" (is_midway: Bool, actions: Actions)
    with scenarios {
  set_time_limit(120s)

  // Drawn actions are slow to reach a rotation that has clients, so half of the runs begin in one.
  opening: List<Action> = if is_midway { [:all_move(none), :begin] } else { [] }
  compare_with_model(opening + actions)
}

test "it agrees too once clients are settling" (chosen: Wait, but: Who?, actions: Actions)
    with scenarios {
  set_time_limit(120s)
  opening: List<Action> = [:all_move(none), :set_time(chosen), :begin, :all_move(but)]
  compare_with_model(opening + actions)
}

test "it agrees too on a sweep in the middle of a rotation" (
  chosen: Wait,
  but: Who?,
  only: Who?,
  actions: Actions,
) with scenarios {
  set_time_limit(120s)
  opening: List<Action> = [:all_move(none), :set_time(chosen), :begin, :all_move(but)]
  sweeps: List<Action> = [:sweep(:just_now, only, true), :sweep(:just_now, only, false)]
  (first, rest) = (actions.first_items(3), actions[min(3, actions.size)..])
  compare_with_model(opening + first + sweeps + rest)
}
