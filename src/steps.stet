// What a tester should do next.
import ./inventory { Page, Variant }
import ./survey { Survey, Task }

pub type Step =
  | run_check(path: Text, task: Task)
  | visit(path: Text)
  | add_checks(variants: List<Variant>)
  | done

// Returns the next step on the first page of the sample that isn't done. Only when there's none is
// the lead asked for any checks that are missing.
pub fn next(survey: Survey) -> Step {
  claim (result is :done) == survey.is_complete()
  claim (result is :add_checks(_) | :done) == survey.has_finished_sample()
  claim if result is :add_checks(variants) { variants == survey.variants_without_checks() }
  claim result is :add_checks(_) | :done or any page in survey.site.inventory.pages {
    survey.is_in_sample(page) and is_due(survey, result, page)
  }

  stops = survey.stops()
  stop = stops.first_where(it => not it.is_done) else {
    unchecked = survey.variants_without_checks()
    return if unchecked.is_empty() { :done } else { :add_checks(unchecked) }
  }

  on_page(survey, survey.site.inventory.page(stop.page) else panic("a stop isn't on the site"))
}

pub fn on_page(survey: Survey, page: Page) -> Step {
  claim is_due(survey, result, page)

  if survey.open_task(page) is some(task) { return :run_check(page.path, task) }
  if survey.visited.has(page.path) { :done } else { :visit(page.path) }
}

// A page's open checks come first. It needs a bare visit only if it has none.
pub spec fn is_due(survey: Survey, step: Step, page: Page) -> Bool {
  match step {
    :run_check(path, task) => path == page.path and survey.is_open_on(task, page)
    :visit(path) => path == page.path and survey.is_answered(page) and not survey.visited.has(path)
    :add_checks(_) => false
    :done => survey.is_answered(page) and survey.visited.has(page.path)
  }
}
