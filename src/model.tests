// The rules again, in a slow and plain way that shares no code with the real ones. It looks at all
// of the actions on every pass, finds circles by a transitive closure, and finds seniority by
// judging the whole history again, and not just a knot.
import ./action { Action, Name, Verb }
import ./group { Group }
import ./stories { Story }

// A table of which action leads to which.
type Relation = List<List<Bool>>

fn closure(size: Size, is_edge: fn(Int, Int) -> Bool) -> Relation {
  var leads = List.filled_by(size, a => List.filled_by(size, b => is_edge(a, b)))
  for via in 0..size {
    for a in 0..size {
      if not leads[a][via] { continue }
      for b in 0..size {
        if leads[via][b] { leads[a][b] = true }
      }
    }
  }

  leads
}

type Truth = no | maybe | yes

fn both(a: Truth, b: Truth) -> Truth {
  if Int(a) < Int(b) { a } else { b }
}

fn either(a: Truth, b: Truth) -> Truth {
  if Int(a) > Int(b) { a } else { b }
}

fn opposite(a: Truth) -> Truth { Truth.all[2 - Int(a)] }

type Model { actions: List<Action>, saw: Relation, counts: List<Truth> }

fn Model.all(self) -> List<Int> { List.filled_by(@actions.size, at => at) }

// The actions that take from this person what an invitation or a promotion gives.
fn Model.undoing(self, person: Str, verb: Verb) -> List<Int> {
  var verbs: List<Verb> = [:remove, :leave]
  if verb == :promote { verbs += [:demote, :resign] }
  @all().filter(at => verbs.has(@actions[at].verb) and @actions[at].subject == person)
}

// In these, `viewer` is the action whose past is looked at, or none for everything.
fn Model.knows(self, viewer: Int?, at: Int) -> Bool { viewer.map(by => @saw[by][at]) else true }

fn Model.grants(self, viewer: Int?, person: Str, verb: Verb) -> List<Int> {
  @all().filter(at => {
    action = @actions[at]
    @knows(viewer, at) and action.subject == person and (action.verb == verb or at == 0)
  })
}

fn Model.endings(self, viewer: Int?, grant: Int, verb: Verb) -> List<Int> {
  @undoing(@actions[grant].subject, verb).filter(at => @knows(viewer, at) and @saw[at][grant])
}

fn Model.none_count(self, actions: [Int]) -> Truth {
  var truth = Truth.yes
  for at in actions { truth = both(truth, opposite(@counts[at])) }
  truth
}

fn Model.stands(self, viewer: Int?, grant: Int, verb: Verb) -> Truth {
  both(@counts[grant], @none_count(@endings(viewer, grant, verb)))
}

fn Model.holds(self, viewer: Int?, person: Str, verb: Verb) -> Truth {
  var truth = Truth.no
  for grant in @grants(viewer, person, verb) { truth = either(truth, @stands(viewer, grant, verb)) }
  truth
}

fn Model.rivals(self, at: Int) -> List<Int> {
  action = @actions[at]
  if action.verb is :resign | :leave { return [] }
  var endings = @undoing(action.author, :promote)
  if action.verb is :invite | :promote { endings += @undoing(action.subject, action.verb) }
  endings.retain(other => not @ousts_stranger(other) or @is_strike(at, other))
  endings.filter(other => other != at and not @saw[at][other] and not @saw[other][at])
}

// Whether the subject of `ousting` removes or demotes its author, by this action.
fn Model.is_strike(self, at: Int, ousting: Int) -> Bool {
  @actions[at].verb is :remove | :demote
    and @actions[at].author == @actions[ousting].subject
    and @actions[at].subject == @actions[ousting].author
}

fn Model.ousts_stranger(self, at: Int) -> Bool {
  action = @actions[at]
  action.verb is :remove | :demote and @grants(at, action.subject, :invite).is_empty()
}

// Whether its subject, who has been invited at some time, may yet oust its author.
fn Model.is_in_open_duel(self, at: Int) -> Bool {
  subject = @actions[at].subject
  not @grants(none, subject, :invite).is_empty()
    and @rivals(at).any(
      other => @actions[other].author == subject
        and @counts[other] == :maybe
        and not @ousts_stranger(other)
    )
}

fn Model.is_allowed(self, at: Int) -> Truth {
  action = @actions[at]
  if action.verb is :found | :resign | :leave { return :yes }
  if action.verb is :remove | :demote and action.author == action.subject { return :no }
  truth = both(@holds(at, action.author, :promote), @none_count(@rivals(at)))
  if @ousts_stranger(at) {
    return if @is_in_open_duel(at) { truth } else { :no }
  }

  if action.verb == :promote { both(truth, @holds(at, action.subject, :invite)) } else { truth }
}

// The grants that could be the first to stand, and what would end them.
fn Model.candidates(self, at: Int, person: Str, verb: Verb) -> List<Int> {
  live = @grants(at, person, verb).filter(grant => @stands(at, grant, verb) != :no)
  grants =
    live.filter(grant => not live.any(other => other < grant and @stands(at, other, verb) == :yes))
  grants + grants.flat_map(grant => @endings(at, grant, verb))
}

fn Model.depends_on(self, at: Int) -> List<Int> {
  if @counts[at] != :maybe { return [] }
  action = @actions[at]
  var others = @rivals(at)
  if @holds(at, action.author, :promote) == :maybe {
    others += @candidates(at, action.author, :promote)
  }

  if action.verb == :promote and @holds(at, action.subject, :invite) == :maybe {
    others += @candidates(at, action.subject, :invite)
  }

  others.filter(other => @counts[other] == :maybe)
}

// What's undecided about the promotions of this action's author, seen or not, that could be the
// first to stand.
fn Model.rank_depends_on(self, at: Int) -> List<Int> {
  if @counts[at] != :maybe { return [] }
  live = @grants(none, @actions[at].author, :promote)
    .filter(grant => grant < at and @stands(at, grant, :promote) != :no)
  grants = live.filter(
    grant => not live.any(other => other < grant and @stands(at, other, :promote) == :yes)
  )
  (grants + grants.flat_map(grant => @endings(at, grant, :promote))).filter(
    other => @counts[other] == :maybe
  )
}

// Whether `at` leads back to itself, and to nothing that doesn't lead back.
fn is_in_last_loop(leads: Relation, at: Int) -> Bool {
  leads[at][at] and every other, is_led_to in leads[at] { not is_led_to or leads[other][at] }
}

// It takes the last knot that it can, where the real code takes the first that it meets.
fn Model.next_circle(self) -> List<Int> {
  needs = @all().map(at => @depends_on(at))
  ranks = @all().map(at => @rank_depends_on(at))
  leads = closure(@actions.size, (a, b) => needs[a].has(b))
  delays = closure(@actions.size, (a, b) => needs[a].has(b) or ranks[a].has(b))
  knot = @all().last_where(at => is_in_last_loop(delays, at)) else panic("there's no knot")
  last = @all().first_where(
    at => delays[knot][at] and is_in_last_loop(leads, at) and not leads[at][at + 1..].has(true)
  ) else panic("there's no circle")
  @all().filter(at => leads[last][at])
}

// Who would be listed first if no ousting that's still open had been made, and none that came after
// all that its subject did in the circle?
fn Model.most_senior(self, circle: [Int]) -> Name {
  var peace = Model { ..self }
  for at, action in @actions {
    if action.verb is :remove | :demote and @counts[at] == :maybe { peace.counts[at] = :no }
  }

  while peace.apply_rules() {}

  for grant, action in @actions {
    person = action.subject
    deeds = circle.filter(at => @actions[at].author == person)
    is_target = @undoing(person, :promote).any(ousting => circle.has(ousting))
    if is_target
        and @grants(none, person, :promote).has(grant)
        and deeds.all(deed => peace.stands(deed, grant, :promote) == :yes) {
      return person
    }
  }

  panic("a circle would oust an administrator")
}

fn Model.spare(edit self, person: Str, circle: [Int]) {
  for ousting in @undoing(person, :promote) {
    if circle.has(ousting) { @counts[ousting] = :no }
  }
}

// All of the history, judged without the oustings that are in dispute.
fn Model.without(self, circle: [Int]) -> Model {
  var rest = Model { ..self }
  oustings = @all().filter(at => @actions[at].verb is :remove | :demote and @counts[at] == :maybe)
  own = oustings.filter(at => circle.has(at))
  later = oustings.filter(at => not circle.has(at) and own.any(other => @saw[at][other]))
  answered = oustings.filter(at => @rivals(at).any(other => later.has(other)))
  for at in own + later + answered { rest.counts[at] = :no }

  while rest.counts.has(:maybe) {
    if rest.apply_rules() { continue }
    other = rest.next_circle()
    rest.spare(rest.most_senior(other), other)
  }

  rest
}

fn Model.break_circle(edit self) {
  circle = @next_circle()
  @spare(@without(circle).most_senior(circle), circle)
}

// Returns true if it decided anything.
fn Model.apply_rules(edit self) -> Bool {
  next = @all().map(at => if @counts[at] == :maybe { @is_allowed(at) } else { @counts[at] })
  replace(edit @counts, next) != @counts
}

// Whether this is a counting departure, whose author was an administrator by this grant in what
// they had seen, and no counting removal or demotion ends the grant.
fn Model.gives_up(self, at: Int, grant: Int) -> Bool {
  @actions[at].verb is :resign | :leave
    and @counts[at] == :yes
    and @grants(at, @actions[at].author, :promote).has(grant)
    and @stands(at, grant, :promote) == :yes
    and @endings(none, grant, :promote)
      .all(other => @actions[other].verb is :resign | :leave or @counts[other] == :no)
}

fn Model.needed_departure(self) -> Int {
  taken = @all().filter(at => @all().any(grant => @gives_up(at, grant)))
  rest = taken.filter(at => not taken.any(other => @saw[other][at]))
  for grant in @all() {
    if rest.first_where(at => @gives_up(at, grant)) is some(at) { return at }
  }

  panic("there's no departure to discard")
}

fn Model.of(actions: [Action]) -> Model {
  saw = closure(actions.size, (a, b) => actions[a].parents.has(actions[b].id))
  var counts = List.filled(actions.size, Truth.maybe)
  loop {
    var model = Model { actions, saw, counts }
    while model.counts.has(:maybe) {
      if not model.apply_rules() { model.break_circle() }
    }

    if actions.any(action => model.holds(none, action.subject, :promote) == :yes) { return model }
    counts[model.needed_departure()] = :no
  }
}

fn expect_agreement(story: Story) {
  actions = story.actions()
  model = Model.of(actions)
  group = Group.of(actions)
  expect group.verdicts.map(verdict => verdict is :counts)
    == model.counts.map(truth => truth == :yes)
  for at, action in actions {
    expect (group.verdicts[at] is :discarded(:stranger))
      == (model.ousts_stranger(at) and action.subject != action.author)
  }

  for person in stories.people {
    role = group.member(person)?.role
    expect (role is not none) == (model.holds(none, person, :invite) == :yes)
    expect (role == :admin) == (model.holds(none, person, :promote) == :yes)
  }
}

test "the verdicts and roles in a quarrel match the model's" (seed: Int) {
  for steps in [6, 12, 24] { expect_agreement(Story.random(seed, steps)) }
}

test "the same holds when people are promoted twice, and don't know it" (seed: Int) {
  for steps in [12, 24] {
    expect_agreement(Story.drifting(seed, steps).with_feud(seed))
  }
}

test "the same holds when seniority hangs on other removals" (seed: Int) {
  expect_agreement(Story.recruiting(seed).with_feud(seed))
}

test "the same holds when roles end in every way" (seed: Int) {
  for steps in [6, 12, 24] { expect_agreement(Story.random(seed, steps, :mixed)) }
  expect_agreement(Story.drifting(seed, 20, :mixed).with_feud(seed))
  expect_agreement(Story.recruiting(seed, :mixed).with_feud(seed))
}

test "the same holds when people fall out with strangers" (seed: Int) {
  for steps in [4, 10] {
    expect_agreement(Story.estranged(seed, steps))
    expect_agreement(Story.estranged(seed, steps, :mixed).with_feud(seed))
  }
}

test "the same holds when everyone goes" (seed: Int) {
  for steps in [0, 6, 12] {
    expect_agreement(Story.random(seed, steps, :mixed).with_exodus(seed))
  }

  expect_agreement(Story.drifting(seed, 20, :mixed).with_exodus(seed))
}

test "such stories often have a departure discarded, and sometimes several" {
  discarded = List.filled_by(200, seed => {
    group = Story.random(seed, 6, :mixed).with_exodus(seed).group()
    group.verdicts.count(verdict => verdict is :discarded(:no_administrator))
  })

  expect discarded.count(count => count > 0) >= 100 and discarded.count(count => count > 1) >= 20
}

// Each of four administrators removes any set of the others, all at the same time.
test "every pattern of removals among four administrators matches the model" {
  set_time_limit(120s)
  admins = stories.people[..4]
  start = Story.with_admins(["bob", "cy", "dee"])
  for pattern in 0..4096 {
    var story = copy start, bits = pattern
    for author in admins {
      for subject in admins {
        if author == subject { continue }
        if bits % 2 == 1 { story.act(author, :remove, subject) }
        bits /= 2
      }
    }

    expect_agreement(story)
  }
}
