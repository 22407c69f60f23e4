// What has become of each check that ever failed, as the site's versions change.
import json { Json }
import ./checks { Check }
import ./findings
import ./history { Barrier }
import ./survey { Subject, Survey }

// Barriers are listed in this order.
pub type Status = failing | to_retest | fixed | gone
pub Status is Json

// What a barrier's check has come to, on the pages and versions that have been added so far.
data Tally {
  affected: Set<Text> = Set(),
  is_open: Bool = false,
  has_fix: Bool = false,  // It has passed on a page where it failed.
}

fn Tally.add(edit self, subject: Subject, check_id: Str, paths: [Text]) {
  if not subject.check_ids.has(check_id) { return }

  for path in paths {
    match findings.standing(subject.evidence.answer(check_id, path)) {
      :observed | :inferred => @affected.add(path)
      :untested => @is_open = true
      :clear => if subject.evidence.failures.has(check_id, path) { @has_fix = true }
    }
  }
}

fn Tally.status(self) -> Status {
  if not @affected.is_empty() { return :failing }
  if @is_open { return :to_retest }
  if @has_fix { :fixed } else { :gone }
}

pub data Summary { barrier: Barrier, status: Status, pages_affected: Size }

// They're in order of status, of most pages affected, of component and variant, and of the checks.
pub fn ranked(progress: Survey, checks: Map<Text, Check>) -> List<Summary> {
  paths = findings.pages_by_variant(progress.site.inventory.pages)
  versions = paths.keys().group_by(variant => variant.family())

  var summaries = List<Summary>()
  for family, failures in progress.histories {
    failed_ids = failures.check_ids()
    for check_id, _ in checks {
      if not failed_ids.has(check_id) { continue }

      var tally = Tally {}
      for variant in versions.get(family) else [] {
        tally.add(progress.subjects[variant], check_id, paths[variant])
      }

      barrier = Barrier { family, check_id }
      summaries.push(Summary {
        barrier,
        status: tally.status(),
        pages_affected: tally.affected.size,
      })
    }
  }

  summaries.sort_by(it => {
    (
      Int(it.status),
      -it.pages_affected,
      it.barrier.family.component[..],
      it.barrier.family.name[..],
    )
  })

  summaries
}

// Returns the status of one of the barrier's pages.
pub fn page_status(progress: Survey, barrier: Barrier, path: Text) -> Status {
  page = progress.site.inventory.page(path) else return :gone
  var tally = Tally {}
  for variant in page.shows {
    if variant.family() == barrier.family {
      tally.add(progress.subjects[variant], barrier.check_id, [path])
    }
  }

  tally.status()
}

pub data Counts is Json { failing: Int, to_retest: Int, fixed: Int, gone: Int }

pub fn count(summaries: [Summary]) -> Counts {
  Counts {
    failing: summaries.count(it => it.status is :failing),
    to_retest: summaries.count(it => it.status is :to_retest),
    fixed: summaries.count(it => it.status is :fixed),
    gone: summaries.count(it => it.status is :gone),
  }
}
