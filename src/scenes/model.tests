// A slow, plain model of an audit, written from SPEC.md and NOTES.md. It calls none of the code.

// With so few of each, random steps often meet.
pub type Place = a | b | c | d
pub type Tester = ann | tom
pub type Tag = form | menu
pub type Wording = usual | longer | shouted  // of a result's note

pub fn Place.path(self) -> Text { "/{@name}" }

pub table Thing | component: Str | version: Str | variant: Str {
  nav           | "nav"          | "1"          | "wide"
  small_nav     | "nav"          | "1"          | "small"
  new_nav       | "nav"          | "2"          | "wide"
  form          | "form"         | "1"          | "wide"
  newest_nav    | "nav"          | "10"         | "wide"
}

// Returns every version of the same variant, including this one.
pub fn Thing.versions(self) -> List<Thing> {
  Thing.all.filter(other => other.component == @component and other.variant == @variant)
}

pub data Question { place: Place, thing: Thing, check_id: Text }
pub data Entry { question: Question, tester: Tester, is_failure: Bool, wording: Wording = :usual }

fn Entry.replaces(self, other: Entry) -> Bool {
  (@question, @tester) == (other.question, other.tester)
}

// The result that began a conflict, and those that it contradicted.
pub data Dispute { entry: Entry, others: List<Entry> }

pub data Model {
  pages: Map<Place, List<Thing>> = Map(),
  tags: Map<Thing, Set<Tag>> = Map(),
  journey: List<Place> = [],
  marked: Set<Place> = Set(),
  checks: Map<Text, Set<Tag>> = Map(),  // those that aren't retired, by id
  entries: List<Entry> = [],
  history: List<Entry> = [],  // including those that were replaced
  conflicts: Map<Thing, Dispute> = Map(),
  visited: List<Place> = [],
}

pub fn Model.shows(self, place: Place, thing: Thing) -> Bool {
  @pages.get(place) is some(things) and things.has(thing)
}

pub fn Model.places_of(self, thing: Thing) -> List<Place> {
  @pages.keys().filter(place => @shows(place, thing))
}

// Returns what's on the site, in the order that its pages first show it.
pub fn Model.things(self) -> List<Thing> {
  Set.of(@pages.values().flat_map(things => things)).keys()
}

pub fn Model.checks_for(self, thing: Thing) -> List<Text> {
  tags = @tags.get(thing) else Set<Tag>()
  @checks.keys().filter(id => @checks[id].is_empty() or @checks[id].has_any(tags))
}

// Returns each check of each variant on each page.
pub fn Model.questions(self) -> List<Question> {
  var questions = List<Question>()
  for place, things in @pages {
    for thing in things {
      for check_id in @checks_for(thing) { questions.push(Question { place, thing, check_id }) }
    }
  }

  questions
}

// It adds the page at the end if the site doesn't have it.
pub fn Model.change_page(edit self, place: Place, things: List<Thing>) {
  if things.any(thing => not @shows(place, thing)) { @visited.retain(other => other != place) }
  @pages[place] = things
}

pub fn Model.remove_page(edit self, place: Place) {
  @pages.retain((other, _) => other != place)
  @journey.retain(other => other != place)
  @visited.retain(other => other != place)
}

pub fn Model.record(edit self, entry: Entry) {
  Question { place, thing, check_id } = entry.question
  @entries.retain(other => not entry.replaces(other))
  @entries.push(entry)
  @history.push(entry)
  @visited.push(place)
  others = @about(thing, check_id).filter(other => other.is_failure != entry.is_failure)
  if not others.is_empty() and not @conflicts.has(thing) {
    @conflicts[thing] = Dispute { entry, others }
  }
}

// Returns the failure that this pass takes back, if its tester ever failed the same question.
pub fn Model.withdrawn_by(self, entry: Entry) -> Entry? {
  if entry.is_failure { return none }
  @history.last_where(other => other.is_failure and entry.replaces(other))
}

pub fn Model.would_erase_note(self, entry: Entry) -> Bool {
  entry.is_failure
    and @entries.any(other => other.is_failure and entry.replaces(other) and other != entry)
}

// It has failed a check that isn't retired, and that doesn't apply to it.
pub fn Model.has_hidden_failure(self, thing: Thing) -> Bool {
  @checks.keys().any(id => {
    @about(thing, id).any(entry => entry.is_failure) and not @checks_for(thing).has(id)
  })
}

pub fn Model.about(self, thing: Thing, check_id: Str) -> List<Entry> {
  @entries.filter(entry => entry.question.thing == thing and entry.question.check_id == check_id)
}

pub fn Model.own(self, question: Question) -> List<Entry> {
  @entries.filter(entry => entry.question == question)
}

// Returns the failures of the same check and variant on this page, at any version, oldest first.
pub fn Model.failures(self, question: Question) -> List<Entry> {
  @entries.filter(entry => {
    entry.is_failure
      and question.thing.versions().any(thing => entry.question == Question { ..question, thing })
  })
}

// Returns the results that count for a page: its own, or else any that may be reused.
pub fn Model.counted(self, question: Question) -> List<Entry> {
  if @own(question).is_empty() and not @conflicts.has(question.thing) {
    @about(question.thing, question.check_id)
      .filter(entry => entry.is_failure or @failures(question).is_empty())
  } else {
    @own(question)
  }
}

pub fn Model.open_questions(self, place: Place) -> List<Question> {
  @questions().filter(question => question.place == place and @counted(question).is_empty())
}

pub fn Model.has_checks(self, place: Place) -> Bool {
  @questions().any(question => question.place == place)
}

pub fn Model.status(self, place: Place) -> Str {
  if not @has_checks(place) or not @open_questions(place).is_empty() { return "untested" }
  was_checked =
    @questions().any(question => question.place == place and not @own(question).is_empty())
  if @visited.has(place) and was_checked { "tested" } else { "inferred" }
}

// This is all that a mark affects.
pub fn Model.may_plan(self, place: Place) -> Bool {
  avoided = @marked.difference(Set.of(@journey))
  not avoided.has(place)
    or @pages[place].any(thing => @places_of(thing).all(other => avoided.has(other)))
}

// Returns the pages to test, in order. Any `planned` ones that cover the site would do.
pub fn Model.sample(self, planned: [Place]) -> List<Place> {
  widened = @pages.keys().filter(place => @has_conflict(place))
  retested = @pages.keys().filter(place => @has_retest(place))
  Set.of(planned + widened + retested).keys()
}

pub fn Model.has_conflict(self, place: Place) -> Bool {
  @pages[place].any(thing => @conflicts.has(thing))
}

fn Model.has_retest(self, place: Place) -> Bool {
  @open_questions(place).any(question => not @failures(question).is_empty())
}

pub fn Model.is_done(self, place: Place) -> Bool {
  @visited.has(place) and @open_questions(place).is_empty()
}

pub fn Model.unchecked(self) -> List<Thing> {
  @things().filter(thing => @checks_for(thing).is_empty())
}

pub fn Model.is_complete(self, planned: [Place]) -> Bool {
  @sample(planned).all(place => @is_done(place)) and @unchecked().is_empty()
}

pub data Fault {
  thing: Thing,
  check_id: Text,
  observed: List<Place> = [],
  inferred: List<Place> = [],
  untested: List<Place> = [],
}

pub fn Fault.affected(self) -> Int { @observed.size + @inferred.size }

// Returns none unless the check applies to something on the site, and has a failure.
pub fn Model.fault(self, thing: Thing, check_id: Str) -> Fault? {
  if @places_of(thing).is_empty() or not @checks_for(thing).has(check_id) { return none }
  if not @about(thing, check_id).any(entry => entry.is_failure) { return none }

  var fault = Fault { thing, check_id }
  for place in @places_of(thing) {
    question = Question { place, thing, check_id }
    if @counted(question).is_empty() {
      fault.untested.push(place)
    } else if @own(question).any(entry => entry.is_failure) {
      fault.observed.push(place)
    } else if @counted(question).any(entry => entry.is_failure) {
      fault.inferred.push(place)
    }
  }

  fault
}

pub fn Model.findings(self) -> List<Fault> {
  var left = @things().flat_map(thing => @checks.keys().filter_map(id => @fault(thing, id)))
  left.retain(fault => fault.affected() > 0)

  var ranked = List<Fault>()
  while not left.is_empty() {
    best = left.find_where(fault => not left.any(other => other.outranks(fault)))
    ranked.push(left.remove(best else panic("none is first")))
  }

  ranked
}

fn Fault.outranks(self, other: Fault) -> Bool {
  @affected() > other.affected()
    or (@affected() == other.affected() and @untested.size > other.untested.size)
}

pub const statuses: List<Text> = ["failing", "to_retest", "fixed", "gone"]

// `thing` stands for all of its versions.
pub data Barrier { thing: Thing, check_id: Text }

// These are in the order of their paths.
pub fn Model.barrier_pages(self, barrier: Barrier) -> List<Place> {
  Barrier { thing, check_id } = barrier
  if not @checks.has(check_id) { return [] }
  Place.all.filter(place => not @failures(Question { place, thing, check_id }).is_empty())
}

// Returns the barrier's check for each version on each page, wherever it applies now.
fn Model.questions_about(self, barrier: Barrier) -> List<Question> {
  @questions()
    .filter(it => barrier.thing.versions().has(it.thing) and it.check_id == barrier.check_id)
}

pub fn Model.page_status(self, barrier: Barrier, place: Place) -> Str {
  questions = @questions_about(barrier).filter(question => question.place == place)
  if questions.any(question => @counted(question).any(entry => entry.is_failure)) {
    return "failing"
  }

  if questions.any(question => @counted(question).is_empty()) { return "to_retest" }
  if questions.is_empty() { "gone" } else { "fixed" }
}

fn Model.findings_of(self, barrier: Barrier) -> List<Fault> {
  @findings()
    .filter(it => barrier.thing.versions().has(it.thing) and it.check_id == barrier.check_id)
}

pub fn Model.barrier_status(self, barrier: Barrier) -> Str {
  if not @findings_of(barrier).is_empty() { return "failing" }
  if @questions_about(barrier).any(question => @counted(question).is_empty()) { return "to_retest" }
  if @barrier_pages(barrier).any(place => @page_status(barrier, place) == "fixed") {
    return "fixed"
  }

  "gone"
}

pub fn Model.pages_affected(self, barrier: Barrier) -> Int {
  Set.of(@findings_of(barrier).flat_map(fault => fault.observed + fault.inferred)).size
}

// One version of each variant, in the order of their names.
pub const first_versions: List<Thing> = [:form, :small_nav, :nav]

pub fn Model.barriers(self) -> List<Barrier> {
  first_versions
    .flat_map(thing => @checks.keys().map(check_id => Barrier { thing, check_id }))
    .filter(barrier => not @barrier_pages(barrier).is_empty())
    .sorted_by(
      it => (statuses.find(@barrier_status(it)) else panic("no such status"), -@pages_affected(it))
    )
}
