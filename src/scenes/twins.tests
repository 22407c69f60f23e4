// Makes the same moves on the running server and on the model, and compares them after each one.
import json
import random { Rng }
import server/scenarios { Reply }
import /src/inventory {
  Component, Feature, Inventory, Journey, Page, PagePath, Variant, VariantEntry,
}
import ./helpers {
  Shop, barrier_pages_route, crash_and_restart, expect_bad_field, expect_error, finding_pages_route,
  with_server,
}
import ./model {
  Barrier, Entry, Fault, Model, Place, Question, Tag, Tester, Thing, Wording, first_versions,
  statuses,
}

with scenarios

// A `pick` counts round a list of what there is to choose from.
type Move =
  | record(pick: u8, tester: Tester, is_failure: Bool)
  | try_to_record(Place, Thing, pick: u8, is_failure: Bool)  // whether or not the check applies
  | correct(pick: u8, is_failure: Bool, has_note: Bool)
  | reword(pick: u8, is_failure: Bool, Wording, replace: Bool)
  | visit(Place)
  | follow_guide(is_failure: Bool)
  | change_page(Place, Set<Thing>)
  | release(Thing)  // in place of its other versions, on every page
  | remove_page(Place)
  | change_features(Thing, Set<Tag>)
  | change_journey(Set<Place>)
  | change_marks(Set<Place>)
  | add_check(Set<Tag>)
  | retire_check(pick: u8)
  | crash

// Most of these are results, so that there's something for the other moves to disturb.
fn random_move(edit rng: Rng) -> Move {
  (place, thing) = (Place.all[rng.below(4)], Thing.all[rng.below(Thing.all.size)])
  (pick, is_failure) = (u8(rng.below(256)), rng.chance(0.4))
  tags = Set.of(rng.sample(Tag.all, rng.below(3)))
  match rng.below(30) {
    0 => :try_to_record(place, thing, pick, is_failure)
    1 => :visit(place)
    2..=4 => :follow_guide(is_failure)
    5..=7 => :change_page(place, Set.of(rng.sample(Thing.all, rng.below(4))))
    8 => :remove_page(place)
    9 => :change_features(thing, tags)
    10 => :change_journey(Set.of(rng.sample(Place.all, rng.below(3))))
    11 => :add_check(tags)
    12 => :retire_check(pick)
    13 => :crash
    14..=17 => :correct(pick, is_failure, rng.chance(0.5))
    24..=25 => :change_marks(Set.of(rng.sample(Place.all, rng.below(5))))
    26..=29 => :reword(pick, rng.chance(0.8), Wording.all[rng.below(3)], rng.chance(0.4))
    else => :record(pick, Tester.all[rng.below(2)], is_failure)
  }
}

// Here versions come and go, and testers mostly follow the guide, so retests are common.
fn random_release_move(edit rng: Rng) -> Move {
  match rng.below(10) {
    0..=1 => :release(Thing.nav.versions()[rng.below(3)])
    2..=6 => :follow_guide(rng.chance(0.2))
    else => random_move(edit rng)
  }
}

// Here features keep changing, and the checks that need them often fail.
fn random_feature_move(edit rng: Rng) -> Move {
  thing = Thing.all[rng.below(Thing.all.size)]
  match rng.below(10) {
    0..=3 => :change_features(thing, Set.of(rng.sample(Tag.all, rng.below(3))))
    4..=7 => :record(u8(rng.below(256)), Tester.all[rng.below(2)], rng.chance(0.8))
    else => random_release_move(edit rng)
  }
}

type Twins {
  shop: Shop,
  model: Model,
  check_ids: List<Text> = [],  // including the retired ones
  planned: List<Place> = [],
}

fn play(moves: [Move]) {
  var twins = Twins { shop: Shop(), model: Model { journey: [:d, :a] } }
  twins.submit(site => {
    site.change_page(:a, [:nav])
    site.change_page(:b, [:nav, :form])
    site.change_page(:c, [:form, :small_nav])
    site.change_page(:d, [:new_nav, :nav])
    site.tags[:form] = Set.of([Tag.form])
  })

  twins.add_check(Set())
  twins.add_check(Set.of([Tag.form]))
  for move in moves {
    twins.make(move)
    twins.compare()
  }

  while twins.follow_guide(is_failure: false) {}
  twins.compare()

  // The guide has left nothing out.
  model = twins.model
  expect model.journey.all(place => model.visited.has(place))
  expect model.pages.keys().all(place => model.open_questions(place).is_empty())
  expect model.things().all(thing => model.places_of(thing).any(place => model.visited.has(place)))
  expect model.things().all(thing => {
    model.checks_for(thing).any(check_id => not model.about(thing, check_id).is_empty())
  })
}

fn Twins.make(edit self, move: Move) {
  match move {
    :record(pick, tester, is_failure) => {
      questions = @model.questions()
      if questions.is_empty() { return }
      @record(Entry { question: questions[pick % questions.size], tester, is_failure })
    }
    :try_to_record(place, thing, pick, is_failure) => {
      question = Question { place, thing, check_id: @check_ids[pick % @check_ids.size] }
      @record(Entry { question, tester: :tom, is_failure })
    }
    :correct(pick, is_failure, has_note) => if not @model.entries.is_empty() {
      @record(Entry { ..@model.entries[pick % @model.entries.size], is_failure }, has_note)
    }
    :reword(pick, is_failure, wording, replace) => if not @model.entries.is_empty() {
      entry = Entry { ..@model.entries[pick % @model.entries.size], is_failure, wording }
      @record(entry, replace: replace)
    }
    :visit(place) => @visit(place)
    :follow_guide(is_failure) => _ = @follow_guide(is_failure)
    :change_page(place, things) => @submit(site => site.change_page(place, things.keys()))
    :release(thing) => @submit(
      site => for place, things in copy site.pages {
        released = things.map(shown => if thing.versions().has(shown) { thing } else { shown })
        site.change_page(place, Set.of(released).keys())
      }
    )
    :remove_page(place) => if @model.pages.size > 1 { @submit(site => site.remove_page(place)) }
    :change_features(thing, tags) => @submit(site => { site.tags[thing] = tags })
    :change_journey(places) => @submit(site => {
      site.journey = places.keys().filter(place => site.pages.has(place))
    })
    :change_marks(places) => @submit(site => { site.marked = places })
    :add_check(tags) => @add_check(tags)
    :retire_check(pick) => @retire_check(copy @check_ids[pick % @check_ids.size])
    :crash => crash_and_restart()
  }
}

fn variant_of(thing: Thing) -> Variant {
  Variant { component: thing.component, version: thing.version, name: thing.variant }
}

// Returns it in the form that the helpers take.
fn word_of(thing: Thing) -> Text { "{thing.component}.{thing.variant}@{thing.version}" }

fn inventory_of(model: Model) -> Inventory {
  var components = List<Component>()
  for _, things in model.things().group_by(thing => "{thing.component}@{thing.version}") {
    variants = things.map(thing => VariantEntry {
      name: thing.variant,
      features: (model.tags.get(thing) else Set<Tag>()).map<Feature>(tag => copy tag.name),
    })

    components.push(Component { name: things[0].component, version: things[0].version, variants })
  }

  pages = model.pages.map((place, things) => {
    Page { path: place.path(), shows: things.map(variant_of), skip: model.marked.has(place) }
  })

  var site = Inventory { components, pages }
  if not model.journey.is_empty() {
    site.journeys.push(Journey { name: "Buy", pages: model.journey.map<PagePath>(Place.path) })
  }

  site
}

// Sends the inventory that this change would give. The model takes it unless it should be refused.
fn Twins.submit(edit self, change: fn(edit Model)) {
  var wanted = copy @model
  change(edit wanted)
  site = inventory_of(wanted)
  chosen = @shop.ann.send_inventory(site)

  if wanted.things().is_empty() {
    expect_bad_field(chosen, "components")
    return
  }

  hidden = wanted.things().filter(thing => wanted.has_hidden_failure(thing)).map(variant_of)
  for i, component in site.components {
    j = component.variants.find_where(entry => hidden.has(component.variant(entry))) else continue
    expect_error(chosen, 409, "hides_failure")
    expect chosen.text_at("field") == "components[{i}].variants[{j}].features"
    return
  }

  @model = wanted
  @planned = List.filled_by(chosen.int_at("sample.size"), i => place_at(chosen, "sample.{i}"))
  expect @planned.first_items(@model.journey.size) == @model.journey
  expect @model.things().all(thing => @planned.any(place => @model.shows(place, thing)))
  expect @planned.all(place => @model.may_plan(place))
}

fn Twins.add_check(edit self, tags: Set<Tag>) {
  id = @shop.ann.add_check("Check {@check_ids.size}", tags.map<Text>(tag => copy tag.name))
  @model.checks[id] = tags
  @check_ids.push(id)
}

fn Twins.retire_check(edit self, id: Str) {
  expect @shop.ann.delete("checks/{id}").status() == if @model.checks.has(id) { 204 } else { 404 }
  @model.checks.retain((other, _) => other != id)
}

fn Twins.record(edit self, entry: Entry, has_note: Bool = true, replace: Bool = false) {
  Question { place, thing, check_id } = entry.question
  tester = if entry.tester is :ann { @shop.ann } else { @shop.tom }
  scenarios.wait(1ms)  // so that no two results have the same time
  reply = tester.send_result(
    check_id,
    place.path(),
    word_of(thing),
    outcome: if entry.is_failure { :failed } else { :passed },
    note: if has_note { note_of(entry) } else { "" },
    replace: if replace { "true" } else { none },
  )

  is_asked = @model.questions().has(entry.question)
  needs_note = entry.is_failure or (is_asked and @model.withdrawn_by(entry) is not none)
  if needs_note and not has_note {
    expect_bad_field(reply, "note")
    return
  }

  if is_asked and @model.would_erase_note(entry) and not replace {
    expect_error(reply, 409, "already_failed")
    return
  }

  expect reply.status() == if is_asked { 200 } else { 409 }
  if is_asked {
    @model.record(entry)
    expect reply.json_at("is_conflicted") == "{@model.conflicts.has(thing)}"
  }
}

// No two results have the same note.
fn note_of(entry: Entry) -> Text {
  note = "{entry.question} {entry.tester} {entry.is_failure}"
  match entry.wording {
    :usual => note
    :longer => note + " "
    :shouted => note.upper_ascii()
  }
}

fn Twins.visit(edit self, place: Place) {
  reply = @shop.tom.send_visit(place.path())
  expect reply.status() == if @model.pages.has(place) { 204 } else { 409 }
  if @model.pages.has(place) { @model.visited.push(place) }
}

fn Twins.get(self, route: Str) -> Reply { @shop.tom.get(route) }

fn place_at(reply: Reply, at: Str) -> Place {
  Place.from_name(reply.text_at(at)[1..]) else panic("an unknown page")
}

// Returns the variant that a reply names, in the fields that begin with `at`.
fn thing_at(reply: Reply, at: Str) -> Thing {
  named = Variant {
    component: reply.text_at("{at}component"),
    version: reply.text_at("{at}version"),
    name: reply.text_at("{at}variant"),
  }

  Thing.all.first_where(thing => variant_of(thing) == named) else panic("an unknown variant")
}

// Does the next step, which has to be one that's needed. Returns false if there's none.
fn Twins.follow_guide(edit self, is_failure: Bool) -> Bool {
  step = @get("next")
  if step.text_at("step") == "done" { return false }
  if step.text_at("step") == "add_checks" {
    @add_check(@model.tags.get(thing_at(step, "variants.0.")) else Set<Tag>())
    return true
  }

  place = place_at(step, "page")
  if step.text_at("step") == "visit" {
    expect not @model.visited.has(place)
    @visit(place)
  } else {
    question = Question { place, thing: thing_at(step, ""), check_id: step.text_at("check.id") }
    expect @model.open_questions(place).has(question)
    @record(Entry { question, tester: :tom, is_failure })
  }

  true
}

fn paths_json(places: [Place]) -> Text { json.encode(places.map(Place.path)) }

fn Twins.compare(self) {
  @compare_sample()
  for place in Place.all { @compare_page(place) }
  @compare_report()
  @compare_results()
  @compare_findings()
  @compare_barriers()
  for thing in Thing.all {
    for check_id in @check_ids {
      @compare_finding_pages(thing, check_id)
      if first_versions.has(thing) { @compare_barrier_pages(Barrier { thing, check_id }) }
    }
  }
}

fn Twins.compare_sample(self) {
  (sent, sample) = (@get("sample"), @model.sample(@planned))
  expect sent.int_at("pages.size") == sample.size
  for i, place in sample {
    expect place_at(sent, "pages.{i}.page") == place
    expect sent.text_at("pages.{i}.reason")
      == if i < @planned.size {
        "planned"
      } else if @model.has_conflict(place) {
        "conflict"
      } else {
        "retest"
      }

    expect sent.json_at("pages.{i}.is_done") == "{@model.is_done(place)}"
  }

  (step, unfinished) = (@get("next"), sample.first_where(place => not @model.is_done(place)))
  if unfinished is none and not @model.unchecked().is_empty() {
    variants = @model.unchecked().map(variant_of)
    expect step.body == json.object().put("step", "add_checks").put("variants", variants).finish()
  } else {
    @compare_step(step, unfinished)
  }
}

fn Twins.compare_step(self, step: Reply, on: Place?) {
  if on is some(place) and not @model.is_done(place) {
    expect place_at(step, "page") == place
    if @model.open_questions(place).first() is some(question) {
      expect step.text_at("step") == "check" and thing_at(step, "") == question.thing
      @compare_check(step, "check.", question.check_id)
      match @retest(question) {
        some(retest) => expect step.json_at("retest") == retest.finish()
        none => expect not step.contains("retest")
      }
    } else {
      expect step.text_at("step") == "visit" and not step.contains("retest")
    }
  } else {
    expect step.body == `{"step":"done"}`
  }
}

// Returns the `retest` field that an open check should have.
fn Twins.retest(self, question: Question) -> json.Writer? {
  latest = try @model.failures(question).last()
  json.object().put("version", latest.question.thing.version).put("note", note_of(latest))
}

fn Twins.compare_check(self, sent: Reply, at: Str, check_id: Str) {
  expect sent.text_at("{at}id") == check_id
  expect sent.text_at("{at}title")
    == "Check {@check_ids.find(check_id) else panic("no such check")}"
}

fn Twins.compare_page(self, place: Place) {
  (sent, step) = (@get("page?page={place.path()}"), @get("next?page={place.path()}"))
  things = @model.pages.get(place) else {
    expect sent.status() == 404 and step.status() == 404
    return
  }

  @compare_step(step, place)
  expect place_at(sent, "page") == place and sent.int_at("shows.size") == things.size
  expect sent.json_at("is_visited") == "{@model.visited.has(place)}"
  for i, thing in things {
    expect thing_at(sent, "shows.{i}.") == thing
    expect sent.json_at("shows.{i}.is_conflicted") == "{@model.conflicts.has(thing)}"
    expect sent.int_at("shows.{i}.checks.size") == @model.checks_for(thing).size
    for j, check_id in @model.checks_for(thing) {
      @compare_answer(sent, "shows.{i}.checks.{j}", Question { place, thing, check_id })
    }
  }
}

fn Twins.compare_answer(self, sent: Reply, at: Str, question: Question) {
  counted = @model.counted(question)
  outcome = if counted.any(entry => entry.is_failure) { "failed" } else { "passed" }
  var line = json.object().put("check_id", question.check_id)
  if counted.is_empty() {
    line = line.put("basis", "open")
    if @retest(question) is some(retest) { line = line.object("retest", retest) }
  } else if not @model.own(question).is_empty() {
    line = line.put("basis", "own").put("outcome", outcome)
  } else {
    source = place_at(sent, "{at}.reused_from")
    expect counted.any(entry => entry.question.place == source)
    line = line.put("basis", "reused").put("outcome", outcome).put("reused_from", source.path())
  }

  expect sent.json_at(at) == line.finish()
}

fn Twins.compare_report(self) {
  sent = @get("report")
  expect sent.int_at("counts.total") == @model.pages.size
  for status in ["tested", "inferred", "untested"] {
    places = @model.pages.keys().filter(place => @model.status(place) == status)
    expect sent.json_at("pages.{status}") == paths_json(places)
    expect sent.int_at("counts.{status}") == places.size
  }

  expect sent.json_at("is_complete") == "{@model.is_complete(@planned)}"
  expect sent.json_at("variants_without_checks") == json.encode(@model.unchecked().map(variant_of))

  conflicted = @model.things().filter(thing => @model.conflicts.has(thing))
  expect sent.int_at("conflicts.size") == conflicted.size
  for i, thing in conflicted {
    (at, dispute) = ("conflicts.{i}.", @model.conflicts[thing])
    (passed, failed) = (place_at(sent, "{at}passed_on"), place_at(sent, "{at}failed_on"))
    (later, earlier) = if dispute.entry.is_failure { (failed, passed) } else { (passed, failed) }
    named = Question {
      place: later,
      thing: thing_at(sent, at),
      check_id: sent.text_at("{at}check_id"),
    }

    expect named == dispute.entry.question
    expect dispute.others.any(other => other.question.place == earlier)
  }

  // A client's report differs only in that its conflicts are bare variants.
  expect @shop.cleo.get("report").body
    == sent.body.replace(sent.json_at("conflicts"), json.encode(conflicted.map(variant_of)))
}

fn Twins.compare_results(self) {
  sent = @get("results?limit=200")
  expect sent.int_at("results.size") == @model.entries.size
  for i in 0..@model.entries.size {
    at = "results.{i}"
    question = Question {
      place: place_at(sent, "{at}.page"),
      thing: thing_at(sent, "{at}."),
      check_id: sent.text_at("{at}.check_id"),
    }

    tester = sent.text_at("{at}.tester")
    entry = @model.own(question).first_where(it => it.tester.name == tester)
      else panic("an unknown result")
    expect entry.is_failure == (sent.text_at("{at}.outcome") == "failed")
    if entry.is_failure { expect sent.text_at("{at}.note") == note_of(entry) }
    match @model.withdrawn_by(entry) {
      some(failure) => expect sent.text_at("{at}.withdrawn.note") == note_of(failure)
      none => expect not sent.json_at(at).contains("withdrawn")
    }
  }
}

fn Twins.failure_notes(self, place: Place, fault: Fault) -> List<Text> {
  question = Question { place, thing: fault.thing, check_id: fault.check_id }
  @model.own(question).filter(entry => entry.is_failure).map(note_of)
}

fn Twins.compare_findings(self) {
  (sent, faults) = (@get("findings?limit=200"), @model.findings())
  expect sent.int_at("total") == faults.size and sent.int_at("findings.size") == faults.size
  for i, fault in faults {
    at = "findings.{i}."
    expect sent.int_at("{at}rank") == i + 1 and thing_at(sent, at) == fault.thing
    @compare_check(sent, "{at}check.", fault.check_id)
    expect sent.int_at("{at}pages_affected") == fault.affected()
    expect sent.int_at("{at}observed") == fault.observed.size
    expect sent.int_at("{at}inferred") == fault.inferred.size
    expect sent.int_at("{at}untested") == fault.untested.size

    example = place_at(sent, "{at}example.page")
    expect @failure_notes(example, fault).has(sent.text_at("{at}example.note"))
    expect fault.observed.has(example) or fault.observed.is_empty()
  }
}

fn Twins.compare_finding_pages(self, thing: Thing, check_id: Str) {
  sent = @get(finding_pages_route(check_id, word_of(thing)))
  fault = @model.fault(thing, check_id) else {
    expect sent.status() == 404
    return
  }

  expect sent.json_at("inferred") == paths_json(fault.inferred)
  expect sent.json_at("untested") == paths_json(fault.untested)
  expect sent.int_at("observed.size") == fault.observed.size
  for i, place in fault.observed {
    at = "observed.{i}."
    notes = List.filled_by(sent.int_at("{at}notes.size"), j => sent.text_at("{at}notes.{j}"))
    expect place_at(sent, "{at}page") == place
    expect notes.sorted() == @failure_notes(place, fault).sorted()
  }
}

fn Twins.compare_barriers(self) {
  (sent, barriers) = (@get("barriers?limit=200"), @model.barriers())
  expect sent.int_at("total") == barriers.size and sent.int_at("barriers.size") == barriers.size
  for status in statuses {
    expect sent.int_at("counts.{status}")
      == barriers.count(it => @model.barrier_status(it) == status)
  }

  for i, barrier in barriers {
    at = "barriers.{i}."
    expect sent.text_at("{at}component") == barrier.thing.component
    expect sent.text_at("{at}variant") == barrier.thing.variant
    @compare_check(sent, "{at}check.", barrier.check_id)
    expect sent.text_at("{at}status") == @model.barrier_status(barrier)
    expect sent.int_at("{at}pages_affected") == @model.pages_affected(barrier)
  }
}

fn Twins.compare_barrier_pages(self, barrier: Barrier) {
  Barrier { thing, check_id } = barrier
  sent = @get(barrier_pages_route(check_id, word_of(thing)))
  places = @model.barrier_pages(barrier)
  if places.is_empty() {
    expect sent.status() == 404
    return
  }

  expect sent.int_at("total") == places.size and sent.int_at("pages.size") == places.size
  for i, place in places {
    latest =
      @model.failures(Question { place, thing, check_id }).last() else panic("it never failed")
    expect sent.json_at("pages.{i}")
      == json.object()
        .put("page", place.path())
        .put("status", @model.page_status(barrier, place))
        .put("version", latest.question.thing.version)
        .put("note", note_of(latest))
        .finish()
  }
}

type Moves = List<Move> where it.size <= 24

test "the server agrees with a plain model, and its guide leaves nothing untested" (moves: Moves) {
  set_time_limit(120s)
  with_server(() => play(moves))
}

// Generated lists of moves are mostly short, and a slow test gets few of them.
test "the server agrees with the model through long audits" {
  set_time_limit(120s)
  var rng = random.new(u64(each(0..12)))
  moves = List.filled_by(40, _ => random_move(edit rng))
  with_server(() => play(moves))
}

test "the server agrees with the model through many releases" {
  set_time_limit(120s)
  var rng = random.new(u64(each(0..12)))
  moves = List.filled_by(40, _ => random_release_move(edit rng))
  with_server(() => play(moves))
}

test "the server agrees with the model as features come and go" {
  set_time_limit(120s)
  var rng = random.new(u64(each(0..8)))
  moves = List.filled_by(40, _ => random_feature_move(edit rng))
  with_server(() => play(moves))
}
