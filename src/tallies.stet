// Which insects a count may have.
import calls
import ../share/lists { Lists }
import ../share/reports { Report, tally }

// Whether a count has at least one pest, each pest has its predator's number, and each predator has
// one of its pests.
pub spec fn is_whole(report: Report, lists: Lists) -> Bool {
  report.pests.size <= lists.pests.size
    and report.predators.size <= lists.predators.size
    and (any found in report.pests { found is not none })
    and (every id in 0..lists.pests.size {
      tally(report.pests, id) is none
        or tally(report.predators, lists.pests[id].predator_id) is not none
    })
    and every id in 0..lists.predators.size {
      tally(report.predators, id) is none or any pest_id in 0..lists.pests.size {
        lists.pests[pest_id].predator_id == id and tally(report.pests, pest_id) is not none
      }
    }
}

// Whether each insect that's out of use has the tally that it had. A new count had none.
pub spec fn keeps_unused(report: Report, was: Report?, lists: Lists) -> Bool {
  (every id in 0..lists.pests.size {
    lists.has_pest_in_use(id) or tally(report.pests, id) == tally(was?.pests else [], id)
  })
    and every id in 0..lists.predators.size {
      lists.has_predator_in_use(id)
        or tally(report.predators, id) == tally(was?.predators else [], id)
    }
}

// `was` is the count that's being corrected, if one is.
pub fn check(report: Report, was: Report?, lists: Lists) {
  claim succeeds == (is_whole(report, lists) and keeps_unused(report, was, lists))

  if report.pests.size > lists.pests.size or report.predators.size > lists.predators.size {
    fail calls.invalid("This count has an insect that isn't listed.")
  }

  check_in_use(report, was, lists)
  check_pairs(report, lists)
  if report.pests.all(found => found is none) {
    fail calls.invalid("Enter a number for at least one pest. If you found none, enter 0.")
  }
}

fn check_in_use(report: Report, was: Report?, lists: Lists) {
  claim succeeds == keeps_unused(report, was, lists)

  for id, pest in lists.pests {
    saved = tally(was?.pests else [], id)
    if pest.is_retired and tally(report.pests, id) != saved {
      fail calls.invalid(out_of_use(pest.name, saved), field: "pests[{id}]")
    }
  }

  for id, predator in lists.predators {
    saved = tally(was?.predators else [], id)
    if tally(report.predators, id) != saved and not lists.has_predator_in_use(id) {
      fail calls.invalid(out_of_use(predator.name, saved), field: "predators[{id}]")
    }
  }
}

fn out_of_use(name: Str, saved: Int?) -> Text {
  number = saved else return "{name} is no longer in use, so leave it blank."
  "{name} is no longer in use, so leave it at {number}."
}

fn check_pairs(report: Report, lists: Lists) {
  for id, pest in lists.pests {
    if tally(report.pests, id) is not none and tally(report.predators, pest.predator_id) is none {
      predator = lists.predators[pest.predator_id]
      fail calls.invalid(
        "A count of {pest.name} needs a number for {predator.name} too. If you found none, enter 0.",
        field: "predators[{pest.predator_id}]",
      )
    }
  }

  for id, predator in lists.predators {
    if tally(report.predators, id) is none { continue }
    prey = lists.prey_of(id)
    if prey.all(pest_id => tally(report.pests, pest_id) is none) {
      names = prey
        .filter(pest_id => lists.has_pest_in_use(pest_id))
        .map(pest_id => lists.pests[pest_id].name)
      fail calls.invalid(
        "A count of {predator.name} needs a number for {names.join(" or ")} too. If you found none, enter 0.",
        field: "predators[{id}]",
      )
    }
  }
}
