// Compares the totals, their revisions and their tallies with a plain model.
import maps
import /src/buckets { Bucket }

// These are few, so that steps often meet. Each age or jump is at a bucket's edge, or next to one.
type Name = a | b | c | d
type Cents = Int where 1 <= it <= 9

table Home | state: UsState {
  first    | :alabama
  second   | :alaska
  last     | :virgin_islands
}

table Age  | days: Int {
  new      | 0
  nearly_1 | 364
  just_1   | 365
  nearly_3 | 1094
  just_3   | 1095
  nearly_5 | 1824
  just_5   | 1825
  ancient  | 700_000
}

table Jump  | days: Int {
  day       | 1
  year      | 365
  day_back  | -1
  year_back | -365
}

type Step =
  | add(Name, Home, Age, Cents)
  | redeem(Name, Cents)
  | void(Name)
  | reload(Name, Cents)
  | move(Name, Home)
  | jump(Jump)

// `undo` has the cents that a void would put back, and the day that it would leave the card with.
data ModelCard { state: UsState, cents: Int, active_on: Int, undo: (Int, Int)? = none }

// The real State beside the model. Days are counted from 1970-01-01.
type World { state: State = State {}, model: Map<Text, ModelCard> = Map(), day: Int = 20_000 }

fn World.today(self) -> Date { date_of(@day) }

fn date_of(day: Int) -> Date { time.date(Moment.epoch() + 24h * day) }

fn World.take_step(edit self, step: Step) {
  tx = saved_state.fake_tx("shop", @today().start_of_day())
  match step {
    :add(name, home, age, cents) => {
      if @model.has(name.name) { return }
      active_on = @day - age.days
      @state.add_card(tx, name.name, Card {
        owner_state: home.state,
        balance: cents,
        last_activity: date_of(active_on),
      })

      @model[name.name] = ModelCard { state: home.state, cents, active_on }
    }
    :redeem(name, cents) => @change(tx, name.name, :redemption(cents), -cents)
    :void(name) => @void(tx, name.name)
    :reload(name, cents) => @change(tx, name.name, :reload(cents), cents)
    :move(name, home) => {
      edit moved = @model.get(name.name) else return
      moved.state = home.state
      _ = @state.change_card(tx, name.name, :move(home.state))
    }
    :jump(jump) => @day += jump.days
  }
}

fn World.change(edit self, tx: Tx, id: Str, change: Change, cents: Int) {
  was = @model.get(id) else return
  if was.cents + cents < 0 {
    expect @state.change_card(tx, id, change) fails error.Error { status: 409, .. }
    return
  }

  _ = @state.change_card(tx, id, change)
  undo = if cents < 0 {
    some((-cents, was.active_on))
  } else {
    was.undo.map(old_undo => (old_undo.0, @day))
  }

  @model[id] = ModelCard { state: was.state, cents: was.cents + cents, active_on: @day, undo }
}

fn World.void(edit self, tx: Tx, id: Str) {
  was = @model.get(id) else return
  (cents, active_on) = was.undo else {
    expect @state.change_card(tx, id, :void(1)) fails error.Error { code: "nothing_to_void", .. }
    return
  }

  expect @state.change_card(tx, id, :void(cents)).last_activity == date_of(active_on)
  @model[id] = ModelCard { state: was.state, cents: was.cents + cents, active_on }
}

fn World.model_total(self, group: Group, day: Int) -> i128 {
  maps.sum(@model, each_card => {
    years = ((day - each_card.active_on) / 365).clamp(0, 5)
    if each_card.state == group.state and years == Int(group.bucket) { each_card.cents } else { 0 }
  })
}

fn all_groups() -> List<Group> {
  Home.all.flat_map(home => Bucket.all.map(bucket => Group { state: home.state, bucket }))
}

test "each total is the sum of its cards, and together they count every cent once" (
  steps: List<Step>,
) {
  var world = World {}
  for step in steps {
    world.take_step(step)
    var all_cents = 0
    for group in all_groups() {
      total = world.state.total(group, world.today())
      expect total == world.model_total(group, world.day)
      all_cents += total
    }

    expect all_cents == maps.sum(world.model, each_card => each_card.cents)
  }
}

// After each step, this asks for every total on today's date and on others, as a reader whose clock
// differs from the writer's would.
test "a revision never stands for two different totals" (steps: List<Step>) {
  var world = World {}, seen = Map<(Group, Int, Int), Int>()
  groups = all_groups()
  for step in steps {
    world.take_step(step)
    for day in [world.day - 1, world.day, world.day + 1, 20_000] {
      for group in groups {
        total = world.state.total(group, date_of(day))
        key = (group, day, world.state.revision(group, date_of(day)))
        expect seen.get_or_insert(key, total) == total
      }
    }
  }
}

// The movement has to be known unless the date has changed, or a busy view would never be answered.
test "an earlier total and its movement add up to the present one" (
  first: List<Step>,
  then: List<Step>,
) {
  var world = World {}
  for step in first { world.take_step(step) }
  earlier = copy world
  var is_same_day = true
  for step in then {
    world.take_step(step)
    if step is :jump(_) { is_same_day = false }
    for day in [earlier.day, world.day] {
      for group in all_groups() {
        if world.state.movement_since(earlier.state, group, date_of(day)) is some(cents) {
          expect earlier.model_total(group, day) + cents == world.model_total(group, day)
        } else {
          expect not is_same_day
        }
      }
    }
  }
}
