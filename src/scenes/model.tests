// A slow, plain model of an audit, written from SPEC.md, README.md and NOTES.md. It calls none of
// the code, and shares none of its types.

// These stand for the server's pages, testers, features and notes. With so few of each, random
// steps often meet.
pub type Page = a | b | c | d
pub type Tester = ann | tom
pub type Feature = form | menu
pub type Wording = usual | longer | shouted

pub fn Page.path(self) -> Text { "/{@name}" }

// Each is one variant of a component, at one version.
pub table Variant | component: Str | version: Str | name: Str {
  nav             | "nav"          | "1"          | "wide"
  small_nav       | "nav"          | "1"          | "small"
  new_nav         | "nav"          | "2"          | "wide"
  form            | "form"         | "1"          | "wide"
  newest_nav      | "nav"          | "10"         | "wide"
}

// Returns every version of the same variant, including this one.
pub fn Variant.versions(self) -> List<Variant> {
  Variant.all.filter(other => other.component == @component and other.name == @name)
}

// One check of one variant on one page.
pub data Question { page: Page, variant: Variant, check_id: Text }

// A tester's result for a question.
pub data Entry { question: Question, tester: Tester, is_failure: Bool, wording: Wording = :usual }

fn Entry.replaces(self, other: Entry) -> Bool {
  (@question, @tester) == (other.question, other.tester)
}

// The result that began a conflict, and those that it contradicted.
pub data Dispute { entry: Entry, others: List<Entry> }

pub data Model {
  pages: Map<Page, List<Variant>> = Map(),
  features: Map<Variant, Set<Feature>> = Map(),
  journey: List<Page> = [],
  marked: Set<Page> = Set(),
  checks: Map<Text, Set<Feature>> = Map(),  // those that aren't retired, by id
  entries: List<Entry> = [],
  history: List<Entry> = [],  // including those that were replaced
  conflicts: Map<Variant, Dispute> = Map(),
  visited: List<Page> = [],
}

pub fn Model.shows(self, page: Page, variant: Variant) -> Bool {
  @pages.get(page) is some(variants) and variants.has(variant)
}

pub fn Model.pages_of(self, variant: Variant) -> List<Page> {
  @pages.keys().filter(page => @shows(page, variant))
}

// Returns what's on the site, in the order that its pages first show it.
pub fn Model.variants(self) -> List<Variant> {
  Set.of(@pages.values().flat_map(variants => variants)).keys()
}

pub fn Model.checks_for(self, variant: Variant) -> List<Text> {
  features = @features.get(variant) else Set<Feature>()
  @checks.keys().filter(id => @checks[id].is_empty() or @checks[id].has_any(features))
}

// Returns each check of each variant on each page.
pub fn Model.questions(self) -> List<Question> {
  var questions = List<Question>()
  for page, variants in @pages {
    for variant in variants {
      for check_id in @checks_for(variant) { questions.push(Question { page, variant, check_id }) }
    }
  }

  questions
}

// It adds the page at the end if the site doesn't have it.
pub fn Model.change_page(edit self, page: Page, variants: List<Variant>) {
  if variants.any(variant => not @shows(page, variant)) { @visited.retain(other => other != page) }
  @pages[page] = variants
}

pub fn Model.remove_page(edit self, page: Page) {
  @pages.retain((other, _) => other != page)
  @journey.retain(other => other != page)
  @visited.retain(other => other != page)
}

pub fn Model.record(edit self, entry: Entry) {
  Question { page, variant, check_id } = entry.question
  @entries.retain(other => not entry.replaces(other))
  @entries.push(entry)
  @history.push(entry)
  @visited.push(page)
  others = @about(variant, check_id).filter(other => other.is_failure != entry.is_failure)
  if not others.is_empty() and not @conflicts.has(variant) {
    @conflicts[variant] = Dispute { entry, others }
  }
}

// Returns the failure that this pass takes back, if its tester ever failed the same question.
pub fn Model.withdrawn_by(self, entry: Entry) -> Entry? {
  if entry.is_failure { return none }
  @history.last_where(other => other.is_failure and entry.replaces(other))
}

pub fn Model.would_erase_note(self, entry: Entry) -> Bool {
  entry.is_failure
    and @entries.any(other => other.is_failure and entry.replaces(other) and other != entry)
}

// It has failed a check that isn't retired, and that doesn't apply to it.
pub fn Model.has_hidden_failure(self, variant: Variant) -> Bool {
  @checks.keys().any(id => {
    @about(variant, id).any(entry => entry.is_failure) and not @checks_for(variant).has(id)
  })
}

pub fn Model.about(self, variant: Variant, check_id: Str) -> List<Entry> {
  @entries.filter(
    entry => entry.question.variant == variant and entry.question.check_id == check_id
  )
}

pub fn Model.own(self, question: Question) -> List<Entry> {
  @entries.filter(entry => entry.question == question)
}

// Returns the failures of the same check and variant on this page, at any version, oldest first.
pub fn Model.failures(self, question: Question) -> List<Entry> {
  @entries.filter(entry => {
    entry.is_failure
      and question.variant.versions()
        .any(variant => entry.question == Question { ..question, variant })
  })
}

// Returns the results that count for a page: its own, or else any that may be reused.
pub fn Model.counted(self, question: Question) -> List<Entry> {
  if @own(question).is_empty() and not @conflicts.has(question.variant) {
    @about(question.variant, question.check_id)
      .filter(entry => entry.is_failure or @failures(question).is_empty())
  } else {
    @own(question)
  }
}

pub fn Model.open_questions(self, page: Page) -> List<Question> {
  @questions().filter(question => question.page == page and @counted(question).is_empty())
}

pub fn Model.has_checks(self, page: Page) -> Bool {
  @questions().any(question => question.page == page)
}

pub fn Model.status(self, page: Page) -> Str {
  if not @has_checks(page) or not @open_questions(page).is_empty() { return "untested" }
  was_checked =
    @questions().any(question => question.page == page and not @own(question).is_empty())
  if @visited.has(page) and was_checked { "tested" } else { "inferred" }
}

// This is all that a mark affects.
pub fn Model.may_plan(self, page: Page) -> Bool {
  avoided = @marked.difference(Set.of(@journey))
  not avoided.has(page)
    or @pages[page].any(variant => @pages_of(variant).all(other => avoided.has(other)))
}

// Returns the pages to test, in order. Any `planned` ones that cover the site would do.
pub fn Model.sample(self, planned: [Page]) -> List<Page> {
  widened = @pages.keys().filter(page => @has_conflict(page))
  retested = @pages.keys().filter(page => @has_retest(page))
  Set.of(planned + widened + retested).keys()
}

pub fn Model.has_conflict(self, page: Page) -> Bool {
  @pages[page].any(variant => @conflicts.has(variant))
}

fn Model.has_retest(self, page: Page) -> Bool {
  @open_questions(page).any(question => not @failures(question).is_empty())
}

pub fn Model.is_done(self, page: Page) -> Bool {
  @visited.has(page) and @open_questions(page).is_empty()
}

pub fn Model.unchecked(self) -> List<Variant> {
  @variants().filter(variant => @checks_for(variant).is_empty())
}

pub fn Model.is_complete(self, planned: [Page]) -> Bool {
  @sample(planned).all(page => @is_done(page)) and @unchecked().is_empty()
}

// A check that has failed for a variant, and how each page that shows the variant stands with it.
pub data Finding {
  variant: Variant,
  check_id: Text,
  observed: List<Page> = [],
  inferred: List<Page> = [],
  untested: List<Page> = [],
}

pub fn Finding.affected(self) -> Int { @observed.size + @inferred.size }

// Returns none unless the check applies to something on the site, and has a failure.
pub fn Model.finding(self, variant: Variant, check_id: Str) -> Finding? {
  if @pages_of(variant).is_empty() or not @checks_for(variant).has(check_id) { return none }
  if not @about(variant, check_id).any(entry => entry.is_failure) { return none }

  var finding = Finding { variant, check_id }
  for page in @pages_of(variant) {
    question = Question { page, variant, check_id }
    if @counted(question).is_empty() {
      finding.untested.push(page)
    } else if @own(question).any(entry => entry.is_failure) {
      finding.observed.push(page)
    } else if @counted(question).any(entry => entry.is_failure) {
      finding.inferred.push(page)
    }
  }

  finding
}

pub fn Model.findings(self) -> List<Finding> {
  var left = @variants().flat_map(variant => @checks.keys().filter_map(id => @finding(variant, id)))
  left.retain(finding => finding.affected() > 0)

  var ranked = List<Finding>()
  while not left.is_empty() {
    best = left.find_where(finding => not left.any(other => other.outranks(finding)))
    ranked.push(left.remove(best else panic("none is first")))
  }

  ranked
}

fn Finding.outranks(self, other: Finding) -> Bool {
  @affected() > other.affected()
    or (@affected() == other.affected() and @untested.size > other.untested.size)
}

pub const statuses: List<Text> = ["failing", "to_retest", "fixed", "gone"]

// `variant` stands for all of its versions.
pub data Barrier { variant: Variant, check_id: Text }

// These are in the order of their paths.
pub fn Model.barrier_pages(self, barrier: Barrier) -> List<Page> {
  Barrier { variant, check_id } = barrier
  if not @checks.has(check_id) { return [] }
  Page.all.filter(page => not @failures(Question { page, variant, check_id }).is_empty())
}

// Returns the barrier's check for each version on each page, wherever it applies now.
fn Model.questions_about(self, barrier: Barrier) -> List<Question> {
  @questions()
    .filter(it => barrier.variant.versions().has(it.variant) and it.check_id == barrier.check_id)
}

pub fn Model.page_status(self, barrier: Barrier, page: Page) -> Str {
  questions = @questions_about(barrier).filter(question => question.page == page)
  if questions.any(question => @counted(question).any(entry => entry.is_failure)) {
    return "failing"
  }

  if questions.any(question => @counted(question).is_empty()) { return "to_retest" }
  if questions.is_empty() { "gone" } else { "fixed" }
}

fn Model.findings_of(self, barrier: Barrier) -> List<Finding> {
  @findings()
    .filter(it => barrier.variant.versions().has(it.variant) and it.check_id == barrier.check_id)
}

pub fn Model.barrier_status(self, barrier: Barrier) -> Str {
  if not @findings_of(barrier).is_empty() { return "failing" }
  if @questions_about(barrier).any(question => @counted(question).is_empty()) { return "to_retest" }
  if @barrier_pages(barrier).any(page => @page_status(barrier, page) == "fixed") { return "fixed" }

  "gone"
}

pub fn Model.pages_affected(self, barrier: Barrier) -> Int {
  Set.of(@findings_of(barrier).flat_map(finding => finding.observed + finding.inferred)).size
}

// One version of each variant, in the order of their names.
pub const first_versions: List<Variant> = [:form, :small_nav, :nav]

pub fn Model.barriers(self) -> List<Barrier> {
  first_versions
    .flat_map(variant => @checks.keys().map(check_id => Barrier { variant, check_id }))
    .filter(barrier => not @barrier_pages(barrier).is_empty())
    .sorted_by(
      it => (statuses.find(@barrier_status(it)) else panic("no such status"), -@pages_affected(it))
    )
}
