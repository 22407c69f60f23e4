// A slow, plain model of an audit, written from SPEC.md and NOTES.md. It calls none of the code.

// With so few of each, random steps often meet.
pub type Place = a | b | c | d
pub type Tester = ann | tess
pub type Question = focus | labels

pub table Thing | word: Str {
  nav           | "nav"
  new_nav       | "nav@2"
  form          | "form"
}

pub data Entry { place: Place, thing: Thing, question: Question, tester: Tester, is_failure: Bool }

pub data Model {
  shows: List<List<Thing>> = [[:nav], [:nav, :form], [:nav, :form], [:new_nav]],  // by place
  entries: List<Entry> = [],
  conflicted: List<Thing> = [],
  visited: List<Place> = [],
}

pub fn Model.asks(self, place: Place, thing: Thing, question: Question) -> Bool {
  @shows[Int(place)].has(thing) and (question is :focus or thing is :form)
}

pub fn Model.change_page(edit self, place: Place, things: List<Thing>) {
  if things.any(thing => not @shows[Int(place)].has(thing)) {
    @visited.retain(other => other != place)
  }

  @shows[Int(place)] = things
}

pub fn Model.record(edit self, entry: Entry) {
  @entries.retain(other => Entry { ..other, is_failure: entry.is_failure } != entry)
  @entries.push(entry)
  @visited.push(entry.place)
  if @about(entry.thing, entry.question).any(other => other.is_failure != entry.is_failure) {
    @conflicted.push(entry.thing)
  }
}

fn Model.about(self, thing: Thing, question: Question) -> List<Entry> {
  @entries.filter(entry => entry.thing == thing and entry.question == question)
}

// Returns the results that count for a page: its own, or else any that may be reused.
pub fn Model.counted(self, place: Place, thing: Thing, question: Question) -> List<Entry> {
  own = @about(thing, question).filter(entry => entry.place == place)
  if own.is_empty() and not @conflicted.has(thing) { @about(thing, question) } else { own }
}

pub fn Model.status(self, place: Place) -> Str {
  has_gap = Thing.all.any(thing => Question.all.any(question => {
    @asks(place, thing, question) and @counted(place, thing, question).is_empty()
  }))

  if has_gap or @shows[Int(place)].is_empty() { return "untested" }
  if @visited.has(place) { "tested" } else { "inferred" }
}

// Returns on how many pages the check is seen to fail, and on how many that's inferred.
pub fn Model.reach(self, thing: Thing, question: Question) -> (Int, Int) {
  affected = Place.all.filter(place => {
    @asks(place, thing, question)
      and @counted(place, thing, question).any(entry => entry.is_failure)
  })

  seen = affected.count(place => @about(thing, question).any(entry => entry.place == place))
  (seen, affected.size - seen)
}
