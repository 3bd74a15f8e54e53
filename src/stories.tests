// Makes histories for tests, with no network. Each person sees only what a story shows them.
import random
import ./action { Action, Change, Name, Verb }
import ./action_set { ActionSet }
import ./group { Group }

pub const people: List<Name> = ["ann", "bob", "cy", "dee", "eve"]

// bob and cy are members, whom either ann or dee can promote.
pub const opening = "ann invites bob, ann invites cy, ann invites dee, ann promotes dee, sync"

// A group that ann has founded.
pub type Story {
  views: Map<Name, ActionSet>,
  mixer: random.Rng? = none,      // If there is one, it picks how each generated attack is made.
  is_founder_safe: Bool = false,  // Whether generated attacks and departures leave ann alone.
}

// How roles end in a generated story.
pub type Endings = removals | mixed

pub fn Story.new() -> Story {
  Story { views: Map.of(people, person => (copy person, ActionSet.new("ann"))) }
}

// Starts with these administrators, in order of seniority after ann, and with everyone in sync.
pub fn Story.with_admins(admins: [Str]) -> Story {
  var story = Story.new()
  for admin in admins { story.tell("ann invites {admin}, ann promotes {admin}") }
  story.sync()
  story
}

// Takes steps such as "ann invites bob, bob hears ann, ann recruits cy, sync".
pub fn Story.tell(edit self, steps: Str) {
  for step in steps.split(',') {
    match step.words().list() {
      ["sync"] => @sync()
      [author, "resigns"] => @act(author, :resign, author)
      [author, "leaves"] => @act(author, :leave, author)
      [listener, "hears", speaker] => @hear(listener, speaker)
      [patron, "recruits", newcomer] => @recruit(patron, newcomer)
      [author, word, subject] => {
        verb = Verb.all.first_where(verb => verb.word == word) else panic("unknown verb")
        @act(author, verb, subject)
      }
      else => panic("unknown step")
    }
  }
}

pub fn Story.act(edit self, author: Str, change: Change, subject: Str) {
  _ = @views[author].act(author, change, subject)
}

// Invites and promotes the newcomer, who hears of it. Nobody else does, so to them the newcomer may
// be a stranger.
pub fn Story.recruit(edit self, patron: Str, newcomer: Str) {
  @act(patron, :invite, newcomer)
  @act(patron, :promote, newcomer)
  @hear(newcomer, patron)
}

fn Story.set_endings(edit self, endings: Endings, seed: Int) {
  if endings is :mixed { @mixer = random.stream(seed, 2) }
}

fn Story.mixes(edit self, chance: F64) -> Bool {
  if edit @mixer is some(rng) { rng.chance(chance) } else { false }
}

// With mixed endings, the attacker may go afterward, and the target may be going meanwhile.
fn Story.attack(edit self, author: Str, subject: Str) {
  if @is_founder_safe and subject == "ann" { return }
  change: Change = if @mixes(0.5) { :demote } else { :remove }
  @act(author, change, subject)
  for person in [author, subject] {
    if @mixes(0.15) { @depart(person) }
  }
}

fn Story.depart(edit self, author: Str) {
  if @is_founder_safe and author == "ann" { return }
  change: Change = if @mixes(0.5) { :resign } else { :leave }
  @act(author, change, author)
}

pub fn Story.hear(edit self, listener: Str, speaker: Str) {
  for action in copy @views[speaker].actions { _ = @views[listener].add(action) }
}

pub fn Story.sync(edit self) {
  for person in people { @hear("ann", person) }
  for person in people { @hear(person, "ann") }
}

// Everyone's actions, merged.
pub fn Story.actions(self) -> List<Action> {
  var all = ActionSet.new("ann")
  for _, view in @views {
    for action in view.actions { _ = all.add(action) }
  }

  all.actions
}

pub fn Story.group(self) -> Group { Group.of(@actions()) }

// A quarrel among several administrators. People act whether or not they're allowed to.
pub fn Story.random(seed: Int, steps: Int, endings: Endings = :removals) -> Story {
  var rng = random.new(seed)
  var story = Story.with_admins(["bob", "cy", "dee"][..rng.between(1, 3)])
  story.set_endings(endings, seed)
  for _ in 0..steps {
    person = people[rng.below(people.size)]
    other = people[rng.below(people.size)]
    match rng.below(12) {
      0..=3 => story.attack(person, other)
      4 => story.act(person, :invite, other)
      5 => story.act(person, :promote, other)
      6..=7 => story.recruit(person, other)
      8..=10 => story.hear(person, other)
      else => if rng.chance(0.3) { story.sync() }
    }
  }

  story
}

// News travels slowly here, so people are often promoted twice, and often don't know it.
pub fn Story.drifting(seed: Int, steps: Int, endings: Endings = :removals) -> Story {
  var rng = random.new(seed), story = Story.new()
  story.set_endings(endings, seed)
  story.tell(opening)
  for _ in 0..steps {
    person = people[rng.below(people.size)]
    other = people[rng.below(people.size)]
    match rng.below(10) {
      0 => story.attack(person, other)
      1..=2 => story.act(person, :promote, other)
      3..=5 => story.recruit(person, other)
      else => story.hear(person, other)
    }
  }

  story
}

// ann and dee each promote bob and cy, in their own order. Then people recruit others, who remove
// someone. So seniority often hangs on a removal, and that removal on who recruited its author.
pub fn Story.recruiting(seed: Int, endings: Endings = :removals) -> Story {
  var rng = random.new(seed), story = Story.new()
  story.set_endings(endings, seed)
  story.tell(
    "ann invites bob, ann invites cy, ann invites dee, ann invites eve, ann promotes dee, sync"
  )
  for founder in ["ann", "dee"] {
    var order = ["promotes bob", "promotes cy", "invites zed"]
    rng.shuffle(edit order)
    for deed in order { story.tell("{founder} {deed}") }
    for listener in ["bob", "cy"] {
      if rng.chance(0.7) { story.hear(listener, founder) }
    }
  }

  for _ in 0..rng.between(1, 4) {
    patron = people[rng.below(people.size)]
    recruit = if rng.chance(0.5) { people[4] } else { people[rng.below(people.size)] }
    target = people[rng.below(people.size)]
    story.tell("{patron} promotes {recruit}, {recruit} hears {patron}")
    story.attack(recruit, target)
    match rng.below(4) {
      0 => story.attack(target, recruit)
      1 => story.recruit(recruit, target)
      2 => story.hear(patron, recruit)
      else => {}
    }
  }

  story
}

// ann and bob recruit people without telling each other, so administrators are often strangers.
// Most attacks are answered.
pub fn Story.estranged(
  seed: Int,
  steps: Int,
  endings: Endings = :removals,
  is_founder_safe: Bool = false,
) -> Story {
  var rng = random.new(seed), story = Story { ..Story.with_admins(["bob"]), is_founder_safe }
  story.set_endings(endings, seed)
  for at in 2..people.size { story.recruit(people[rng.below(at)], people[at]) }

  for _ in 0..steps {
    person = people[rng.below(people.size)]
    other = people[rng.below(people.size)]
    match rng.below(6) {
      0..=1 => {
        story.attack(person, other)
        story.attack(other, person)
      }
      2 => story.attack(person, other)
      3 => story.recruit(person, other)
      else => story.hear(person, other)
    }
  }

  story
}

// Adds three pairs of people who remove each other, whatever they've heard.
pub fn Story.with_feud(take self, seed: Int) -> Story {
  var rng = random.stream(seed, 1)
  for _ in 0..3 {
    person = people[rng.below(people.size)]
    other = people[rng.below(people.size)]
    @attack(person, other)
    @attack(other, person)
  }

  self
}

// Everyone goes, and some go twice. A few first hear of others going, or hand over to someone.
pub fn Story.with_exodus(take self, seed: Int) -> Story {
  var rng = random.stream(seed, 3), order = people + people[..rng.below(people.size)]
  rng.shuffle(edit order)
  for person in order {
    other = people[rng.below(people.size)]
    if rng.chance(0.5) { @hear(person, other) }
    if rng.chance(0.2) { @tell("{person} promotes {other}, {other} hears {person}") }
    @depart(person)
  }

  self
}
