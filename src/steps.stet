// What a tester should do next.
import ./inventory { Page, Variant }
import ./survey { Survey, Task }

pub type Step =
  | run_check(path: Text, task: Task)
  | visit(path: Text)
  | add_checks(variants: List<Variant>)
  | done

// Returns the next step on the first page of the sample that isn't done. Only when there's none is
// the lead asked for any checks that are missing.
pub fn next(progress: Survey) -> Step {
  claim (result is :done) == progress.is_complete()
  claim (result is :add_checks(_) | :done) == progress.has_finished_sample()
  claim if result is :add_checks(variants) { variants == progress.variants_without_checks() }
  claim result is :add_checks(_) | :done or any page in progress.site.inventory.pages {
    progress.is_in_sample(page) and is_due(progress, result, page)
  }

  stops = progress.stops()
  stop = stops.first_where(it => not it.is_done) else {
    unchecked = progress.variants_without_checks()
    return if unchecked.is_empty() { :done } else { :add_checks(unchecked) }
  }

  on_page(progress, progress.site.inventory.page(stop.page) else panic("a stop isn't on the site"))
}

pub fn on_page(progress: Survey, page: Page) -> Step {
  claim is_due(progress, result, page)

  if progress.open_task(page) is some(task) { return :run_check(page.path, task) }
  if progress.visited.has(page.path) { :done } else { :visit(page.path) }
}

// A page's open checks come first. It needs a bare visit only if it has none.
pub spec fn is_due(progress: Survey, step: Step, page: Page) -> Bool {
  match step {
    :run_check(path, task) => path == page.path and progress.is_open_on(task, page)
    :visit(path) =>
      path == page.path and progress.is_answered(page) and not progress.visited.has(path)
    :add_checks(_) => false
    :done => progress.is_answered(page) and progress.visited.has(page.path)
  }
}
