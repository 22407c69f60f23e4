// Makes the same moves on the running server and on the model, and compares them after each one.
import json
import random { Rng }
import server/scenarios { Reply }
import /src/inventory
import ./helpers {
  Shop, barrier_pages_route, crash_and_restart, expect_bad_field, expect_error, finding_pages_route,
  with_server,
}
import ./model {
  Barrier, Entry, Finding, Model, Page, Question, Feature, Tester, Variant, Wording, first_versions,
  statuses,
}

with scenarios

// A `pick` counts round a list of what there is to choose from.
type Move =
  | record(pick: u8, tester: Tester, is_failure: Bool)
  | try_to_record(Page, Variant, pick: u8, is_failure: Bool)  // whether or not the check applies
  | correct(pick: u8, is_failure: Bool, has_note: Bool)
  | reword(pick: u8, is_failure: Bool, Wording, replace: Bool)
  | visit(Page)
  | follow_guide(is_failure: Bool)
  | change_page(Page, Set<Variant>)
  | release(Variant)  // in place of its other versions, on every page
  | remove_page(Page)
  | change_features(Variant, Set<Feature>)
  | change_journey(Set<Page>)
  | change_marks(Set<Page>)
  | add_check(Set<Feature>)
  | retire_check(pick: u8)
  | crash

// Most of these are results, so that there's something for the other moves to disturb.
fn random_move(edit rng: Rng) -> Move {
  (page, variant) = (Page.all[rng.below(4)], Variant.all[rng.below(Variant.all.size)])
  (pick, is_failure) = (u8(rng.below(256)), rng.chance(0.4))
  features = Set.of(rng.sample(Feature.all, rng.below(3)))
  match rng.below(30) {
    0 => :try_to_record(page, variant, pick, is_failure)
    1 => :visit(page)
    2..=4 => :follow_guide(is_failure)
    5..=7 => :change_page(page, Set.of(rng.sample(Variant.all, rng.below(4))))
    8 => :remove_page(page)
    9 => :change_features(variant, features)
    10 => :change_journey(Set.of(rng.sample(Page.all, rng.below(3))))
    11 => :add_check(features)
    12 => :retire_check(pick)
    13 => :crash
    14..=17 => :correct(pick, is_failure, rng.chance(0.5))
    24..=25 => :change_marks(Set.of(rng.sample(Page.all, rng.below(5))))
    26..=29 => :reword(pick, rng.chance(0.8), Wording.all[rng.below(3)], rng.chance(0.4))
    else => :record(pick, Tester.all[rng.below(2)], is_failure)
  }
}

// Here versions come and go, and testers mostly follow the guide, so retests are common.
fn random_release_move(edit rng: Rng) -> Move {
  match rng.below(10) {
    0..=1 => :release(Variant.nav.versions()[rng.below(3)])
    2..=6 => :follow_guide(rng.chance(0.2))
    else => random_move(edit rng)
  }
}

// Here features keep changing, and the checks that need them often fail.
fn random_feature_move(edit rng: Rng) -> Move {
  variant = Variant.all[rng.below(Variant.all.size)]
  match rng.below(10) {
    0..=3 => :change_features(variant, Set.of(rng.sample(Feature.all, rng.below(3))))
    4..=7 => :record(u8(rng.below(256)), Tester.all[rng.below(2)], rng.chance(0.8))
    else => random_release_move(edit rng)
  }
}

type Twins {
  shop: Shop,
  model: Model,
  check_ids: List<Text> = [],  // including the retired ones
  planned: List<Page> = [],
}

fn play(moves: [Move]) {
  var twins = Twins { shop: Shop(), model: Model { journey: [:d, :a] } }
  twins.submit(model => {
    model.change_page(:a, [:nav])
    model.change_page(:b, [:nav, :form])
    model.change_page(:c, [:form, :small_nav])
    model.change_page(:d, [:new_nav, :nav])
    model.features[:form] = Set.of([Feature.form])
  })

  twins.add_check(Set())
  twins.add_check(Set.of([Feature.form]))
  for move in moves {
    twins.make(move)
    twins.compare()
  }

  while twins.follow_guide(is_failure: false) {}
  twins.compare()

  // The guide has left nothing out.
  model = twins.model
  expect model.journey.all(page => model.visited.has(page))
  expect model.pages.keys().all(page => model.open_questions(page).is_empty())
  expect model.variants()
    .all(variant => model.pages_of(variant).any(page => model.visited.has(page)))
  expect model.variants().all(variant => {
    model.checks_for(variant).any(check_id => not model.about(variant, check_id).is_empty())
  })
}

fn Twins.make(edit self, move: Move) {
  match move {
    :record(pick, tester, is_failure) => {
      questions = @model.questions()
      if questions.is_empty() { return }
      @record(Entry { question: questions[pick % questions.size], tester, is_failure })
    }
    :try_to_record(page, variant, pick, is_failure) => {
      question = Question { page, variant, check_id: @check_ids[pick % @check_ids.size] }
      @record(Entry { question, tester: :tom, is_failure })
    }
    :correct(pick, is_failure, has_note) => if not @model.entries.is_empty() {
      @record(Entry { ..@model.entries[pick % @model.entries.size], is_failure }, has_note)
    }
    :reword(pick, is_failure, wording, replace) => if not @model.entries.is_empty() {
      entry = Entry { ..@model.entries[pick % @model.entries.size], is_failure, wording }
      @record(entry, replace: replace)
    }
    :visit(page) => @visit(page)
    :follow_guide(is_failure) => _ = @follow_guide(is_failure)
    :change_page(page, variants) => @submit(model => model.change_page(page, variants.keys()))
    :release(variant) => @submit(
      model => for page, variants in copy model.pages {
        released =
          variants.map(shown => if variant.versions().has(shown) { variant } else { shown })
        model.change_page(page, Set.of(released).keys())
      }
    )
    :remove_page(page) => if @model.pages.size > 1 { @submit(model => model.remove_page(page)) }
    :change_features(variant, features) => @submit(model => { model.features[variant] = features })
    :change_journey(pages) => @submit(model => {
      model.journey = pages.keys().filter(page => model.pages.has(page))
    })
    :change_marks(pages) => @submit(model => { model.marked = pages })
    :add_check(features) => @add_check(features)
    :retire_check(pick) => @retire_check(copy @check_ids[pick % @check_ids.size])
    :crash => crash_and_restart()
  }
}

fn real_variant(variant: Variant) -> inventory.Variant {
  inventory.Variant { component: variant.component, version: variant.version, name: variant.name }
}

// Returns it in the form that the helpers take.
fn word_of(variant: Variant) -> Text { "{variant.component}.{variant.name}@{variant.version}" }

fn real_inventory(model: Model) -> inventory.Inventory {
  var components = List<inventory.Component>()
  for _, variants in model.variants().group_by(variant => "{variant.component}@{variant.version}") {
    entries = variants.map(variant => inventory.VariantEntry {
      name: variant.name,
      features: (model.features.get(variant) else Set<Feature>()).map<inventory.Feature>(
        feature => copy feature.name
      ),
    })

    components.push(inventory.Component {
      name: variants[0].component,
      version: variants[0].version,
      variants: entries,
    })
  }

  pages = model.pages.map((page, variants) => {
    inventory.Page {
      path: page.path(),
      shows: variants.map(real_variant),
      skip: model.marked.has(page),
    }
  })

  var real = inventory.Inventory { components, pages }
  if not model.journey.is_empty() {
    real.journeys.push(inventory.Journey {
      name: "Buy",
      pages: model.journey.map<inventory.PagePath>(Page.path),
    })
  }

  real
}

// Sends the inventory that this change would give. The model takes it unless it should be refused.
fn Twins.submit(edit self, change: fn(edit Model)) {
  var wanted = copy @model
  change(edit wanted)
  real = real_inventory(wanted)
  reply = @shop.ann.send_inventory(real)

  if wanted.variants().is_empty() {
    expect_bad_field(reply, "components")
    return
  }

  hidden = wanted.variants().filter(variant => wanted.has_hidden_failure(variant)).map(real_variant)
  for i, component in real.components {
    j = component.variants.find_where(entry => hidden.has(component.variant(entry))) else continue
    expect_error(reply, 409, "hides_failure")
    expect reply.text_at("field") == "components[{i}].variants[{j}].features"
    return
  }

  @model = wanted
  @planned = List.filled_by(reply.int_at("sample.size"), i => page_at(reply, "sample.{i}"))
  expect @planned.first_items(@model.journey.size) == @model.journey
  expect @model.variants().all(variant => @planned.any(page => @model.shows(page, variant)))
  expect @planned.all(page => @model.may_plan(page))
}

fn Twins.add_check(edit self, features: Set<Feature>) {
  id = @shop.ann.add_check(
    "Check {@check_ids.size}",
    features.map<Text>(feature => copy feature.name),
  )
  @model.checks[id] = features
  @check_ids.push(id)
}

fn Twins.retire_check(edit self, id: Str) {
  expect @shop.ann.delete("checks/{id}").status() == if @model.checks.has(id) { 204 } else { 404 }
  @model.checks.retain((other, _) => other != id)
}

fn Twins.record(edit self, entry: Entry, has_note: Bool = true, replace: Bool = false) {
  Question { page, variant, check_id } = entry.question
  tester = if entry.tester is :ann { @shop.ann } else { @shop.tom }
  scenarios.wait(1ms)  // so that no two results have the same time
  reply = tester.send_result(
    check_id,
    page.path(),
    word_of(variant),
    outcome: if entry.is_failure { :failed } else { :passed },
    note: if has_note { note_of(entry) } else { "" },
    replace: if replace { "true" } else { none },
  )

  is_asked = @model.questions().has(entry.question)
  needs_note = entry.is_failure or (is_asked and @model.withdrawn_by(entry) is not none)
  if needs_note and not has_note {
    expect_bad_field(reply, "note")
    return
  }

  if is_asked and @model.would_erase_note(entry) and not replace {
    expect_error(reply, 409, "already_failed")
    return
  }

  expect reply.status() == if is_asked { 200 } else { 409 }
  if is_asked {
    @model.record(entry)
    expect reply.json_at("is_conflicted") == "{@model.conflicts.has(variant)}"
  }
}

// No two results have the same note.
fn note_of(entry: Entry) -> Text {
  note = "{entry.question} {entry.tester} {entry.is_failure}"
  match entry.wording {
    :usual => note
    :longer => note + " "
    :shouted => note.upper_ascii()
  }
}

fn Twins.visit(edit self, page: Page) {
  reply = @shop.tom.send_visit(page.path())
  expect reply.status() == if @model.pages.has(page) { 204 } else { 409 }
  if @model.pages.has(page) { @model.visited.push(page) }
}

fn Twins.get(self, route: Str) -> Reply { @shop.tom.get(route) }

fn page_at(reply: Reply, at: Str) -> Page {
  Page.from_name(reply.text_at(at)[1..]) else panic("an unknown page")
}

// Returns the variant that a reply names, in the fields that begin with `at`.
fn variant_at(reply: Reply, at: Str) -> Variant {
  named = inventory.Variant {
    component: reply.text_at("{at}component"),
    version: reply.text_at("{at}version"),
    name: reply.text_at("{at}variant"),
  }

  Variant.all.first_where(variant => real_variant(variant) == named)
    else panic("an unknown variant")
}

// Does the next step, which has to be one that's needed. Returns false if there's none.
fn Twins.follow_guide(edit self, is_failure: Bool) -> Bool {
  step = @get("next")
  if step.text_at("step") == "done" { return false }
  if step.text_at("step") == "add_checks" {
    @add_check(@model.features.get(variant_at(step, "variants.0.")) else Set<Feature>())
    return true
  }

  page = page_at(step, "page")
  if step.text_at("step") == "visit" {
    expect not @model.visited.has(page)
    @visit(page)
  } else {
    question = Question { page, variant: variant_at(step, ""), check_id: step.text_at("check.id") }
    expect @model.open_questions(page).has(question)
    @record(Entry { question, tester: :tom, is_failure })
  }

  true
}

fn paths_json(pages: [Page]) -> Text { json.encode(pages.map(Page.path)) }

fn Twins.compare(self) {
  @compare_sample()
  for page in Page.all { @compare_page(page) }
  @compare_report()
  @compare_results()
  @compare_findings()
  @compare_barriers()
  for variant in Variant.all {
    for check_id in @check_ids {
      @compare_finding_pages(variant, check_id)
      if first_versions.has(variant) { @compare_barrier_pages(Barrier { variant, check_id }) }
    }
  }
}

fn Twins.compare_sample(self) {
  (sent, sample) = (@get("sample"), @model.sample(@planned))
  expect sent.int_at("pages.size") == sample.size
  for i, page in sample {
    expect page_at(sent, "pages.{i}.page") == page
    expect sent.text_at("pages.{i}.reason")
      == if i < @planned.size {
        "planned"
      } else if @model.has_conflict(page) {
        "conflict"
      } else {
        "retest"
      }

    expect sent.json_at("pages.{i}.is_done") == "{@model.is_done(page)}"
  }

  (step, unfinished) = (@get("next"), sample.first_where(page => not @model.is_done(page)))
  if unfinished is none and not @model.unchecked().is_empty() {
    variants = @model.unchecked().map(real_variant)
    expect step.body == json.object().put("step", "add_checks").put("variants", variants).finish()
  } else {
    @compare_step(step, unfinished)
  }
}

fn Twins.compare_step(self, step: Reply, on: Page?) {
  if on is some(page) and not @model.is_done(page) {
    expect page_at(step, "page") == page
    if @model.open_questions(page).first() is some(question) {
      expect step.text_at("step") == "check" and variant_at(step, "") == question.variant
      @compare_check(step, "check.", question.check_id)
      match @retest(question) {
        some(retest) => expect step.json_at("retest") == retest.finish()
        none => expect not step.contains("retest")
      }
    } else {
      expect step.text_at("step") == "visit" and not step.contains("retest")
    }
  } else {
    expect step.body == `{"step":"done"}`
  }
}

// Returns the `retest` field that an open check should have.
fn Twins.retest(self, question: Question) -> json.Writer? {
  latest = try @model.failures(question).last()
  json.object().put("version", latest.question.variant.version).put("note", note_of(latest))
}

fn Twins.compare_check(self, sent: Reply, at: Str, check_id: Str) {
  expect sent.text_at("{at}id") == check_id
  expect sent.text_at("{at}title")
    == "Check {@check_ids.find(check_id) else panic("no such check")}"
}

fn Twins.compare_page(self, page: Page) {
  (sent, step) = (@get("page?page={page.path()}"), @get("next?page={page.path()}"))
  variants = @model.pages.get(page) else {
    expect sent.status() == 404 and step.status() == 404
    return
  }

  @compare_step(step, page)
  expect page_at(sent, "page") == page and sent.int_at("shows.size") == variants.size
  expect sent.json_at("is_visited") == "{@model.visited.has(page)}"
  for i, variant in variants {
    expect variant_at(sent, "shows.{i}.") == variant
    expect sent.json_at("shows.{i}.is_conflicted") == "{@model.conflicts.has(variant)}"
    expect sent.int_at("shows.{i}.checks.size") == @model.checks_for(variant).size
    for j, check_id in @model.checks_for(variant) {
      @compare_answer(sent, "shows.{i}.checks.{j}", Question { page, variant, check_id })
    }
  }
}

fn Twins.compare_answer(self, sent: Reply, at: Str, question: Question) {
  counted = @model.counted(question)
  outcome = if counted.any(entry => entry.is_failure) { "failed" } else { "passed" }
  var line = json.object().put("check_id", question.check_id)
  if counted.is_empty() {
    line = line.put("basis", "open")
    if @retest(question) is some(retest) { line = line.object("retest", retest) }
  } else if not @model.own(question).is_empty() {
    line = line.put("basis", "own").put("outcome", outcome)
  } else {
    source = page_at(sent, "{at}.reused_from")
    expect counted.any(entry => entry.question.page == source)
    line = line.put("basis", "reused").put("outcome", outcome).put("reused_from", source.path())
  }

  expect sent.json_at(at) == line.finish()
}

fn Twins.compare_report(self) {
  sent = @get("report")
  expect sent.int_at("counts.total") == @model.pages.size
  for status in ["tested", "inferred", "untested"] {
    pages = @model.pages.keys().filter(page => @model.status(page) == status)
    expect sent.json_at("pages.{status}") == paths_json(pages)
    expect sent.int_at("counts.{status}") == pages.size
  }

  expect sent.json_at("is_complete") == "{@model.is_complete(@planned)}"
  expect sent.json_at("variants_without_checks")
    == json.encode(@model.unchecked().map(real_variant))

  conflicted = @model.variants().filter(variant => @model.conflicts.has(variant))
  expect sent.int_at("conflicts.size") == conflicted.size
  for i, variant in conflicted {
    (at, dispute) = ("conflicts.{i}.", @model.conflicts[variant])
    (passed, failed) = (page_at(sent, "{at}passed_on"), page_at(sent, "{at}failed_on"))
    (later, earlier) = if dispute.entry.is_failure { (failed, passed) } else { (passed, failed) }
    named = Question {
      page: later,
      variant: variant_at(sent, at),
      check_id: sent.text_at("{at}check_id"),
    }

    expect named == dispute.entry.question
    expect dispute.others.any(other => other.question.page == earlier)
  }

  // A client's report differs only in that its conflicts are bare variants.
  expect @shop.cleo.get("report").body
    == sent.body.replace(sent.json_at("conflicts"), json.encode(conflicted.map(real_variant)))
}

fn Twins.compare_results(self) {
  sent = @get("results?limit=200")
  expect sent.int_at("results.size") == @model.entries.size
  for i in 0..@model.entries.size {
    at = "results.{i}"
    question = Question {
      page: page_at(sent, "{at}.page"),
      variant: variant_at(sent, "{at}."),
      check_id: sent.text_at("{at}.check_id"),
    }

    tester = sent.text_at("{at}.tester")
    entry = @model.own(question).first_where(it => it.tester.name == tester)
      else panic("an unknown result")
    expect entry.is_failure == (sent.text_at("{at}.outcome") == "failed")
    if entry.is_failure { expect sent.text_at("{at}.note") == note_of(entry) }
    match @model.withdrawn_by(entry) {
      some(failure) => expect sent.text_at("{at}.withdrawn.note") == note_of(failure)
      none => expect not sent.json_at(at).contains("withdrawn")
    }
  }
}

fn Twins.failure_notes(self, page: Page, finding: Finding) -> List<Text> {
  question = Question { page, variant: finding.variant, check_id: finding.check_id }
  @model.own(question).filter(entry => entry.is_failure).map(note_of)
}

fn Twins.compare_findings(self) {
  (sent, findings) = (@get("findings?limit=200"), @model.findings())
  expect sent.int_at("total") == findings.size and sent.int_at("findings.size") == findings.size
  for i, finding in findings {
    at = "findings.{i}."
    expect sent.int_at("{at}rank") == i + 1 and variant_at(sent, at) == finding.variant
    @compare_check(sent, "{at}check.", finding.check_id)
    expect sent.int_at("{at}pages_affected") == finding.affected()
    expect sent.int_at("{at}observed") == finding.observed.size
    expect sent.int_at("{at}inferred") == finding.inferred.size
    expect sent.int_at("{at}untested") == finding.untested.size

    example = page_at(sent, "{at}example.page")
    expect @failure_notes(example, finding).has(sent.text_at("{at}example.note"))
    expect finding.observed.has(example) or finding.observed.is_empty()
  }
}

fn Twins.compare_finding_pages(self, variant: Variant, check_id: Str) {
  sent = @get(finding_pages_route(check_id, word_of(variant)))
  finding = @model.finding(variant, check_id) else {
    expect sent.status() == 404
    return
  }

  expect sent.json_at("inferred") == paths_json(finding.inferred)
  expect sent.json_at("untested") == paths_json(finding.untested)
  expect sent.int_at("observed.size") == finding.observed.size
  for i, page in finding.observed {
    at = "observed.{i}."
    notes = List.filled_by(sent.int_at("{at}notes.size"), j => sent.text_at("{at}notes.{j}"))
    expect page_at(sent, "{at}page") == page
    expect notes.sorted() == @failure_notes(page, finding).sorted()
  }
}

fn Twins.compare_barriers(self) {
  (sent, barriers) = (@get("barriers?limit=200"), @model.barriers())
  expect sent.int_at("total") == barriers.size and sent.int_at("barriers.size") == barriers.size
  for status in statuses {
    expect sent.int_at("counts.{status}")
      == barriers.count(it => @model.barrier_status(it) == status)
  }

  for i, barrier in barriers {
    at = "barriers.{i}."
    expect sent.text_at("{at}component") == barrier.variant.component
    expect sent.text_at("{at}variant") == barrier.variant.name
    @compare_check(sent, "{at}check.", barrier.check_id)
    expect sent.text_at("{at}status") == @model.barrier_status(barrier)
    expect sent.int_at("{at}pages_affected") == @model.pages_affected(barrier)
  }
}

fn Twins.compare_barrier_pages(self, barrier: Barrier) {
  Barrier { variant, check_id } = barrier
  sent = @get(barrier_pages_route(check_id, word_of(variant)))
  pages = @model.barrier_pages(barrier)
  if pages.is_empty() {
    expect sent.status() == 404
    return
  }

  expect sent.int_at("total") == pages.size and sent.int_at("pages.size") == pages.size
  for i, page in pages {
    latest =
      @model.failures(Question { page, variant, check_id }).last() else panic("it never failed")
    expect sent.json_at("pages.{i}")
      == json.object()
        .put("page", page.path())
        .put("status", @model.page_status(barrier, page))
        .put("version", latest.question.variant.version)
        .put("note", note_of(latest))
        .finish()
  }
}

type Moves = List<Move> where it.size <= 24

test "the server agrees with a plain model, and its guide leaves nothing untested" (moves: Moves) {
  set_time_limit(120s)
  with_server(() => play(moves))
}

// Generated lists of moves are mostly short, and a slow test gets few of them.
test "the server agrees with the model through long audits" {
  set_time_limit(120s)
  var rng = random.new(u64(each(0..12)))
  moves = List.filled_by(40, _ => random_move(edit rng))
  with_server(() => play(moves))
}

test "the server agrees with the model through many releases" {
  set_time_limit(120s)
  var rng = random.new(u64(each(0..12)))
  moves = List.filled_by(40, _ => random_release_move(edit rng))
  with_server(() => play(moves))
}

test "the server agrees with the model as features come and go" {
  set_time_limit(120s)
  var rng = random.new(u64(each(0..8)))
  moves = List.filled_by(40, _ => random_feature_move(edit rng))
  with_server(() => play(moves))
}
