// Puts into words what the picture says of each fragment, stray and sherd. A note that begins with
// "; " is for adding to other words, and is empty if there's nothing to say.
import ./finding { Comparison, Finding, Verdict }
import ./profile { ProfiledStudy }
import ./screening { WorkshopStray }
import ./strays { Stray }
import ./study { Study }
import ./survey { Sample, substituted_in }

// A fragment's name and its conclusion.
pub fn summary(study: Study, finding: Finding) -> Text {
  "{finding.sample.name}: {conclusion(study, finding)}"
}

// Such as "likely Harbour" or "unassigned, only looks like Harbour".
pub fn conclusion(study: Study, finding: Finding) -> Text {
  if not finding.is_lookalike() { return assignment(study, finding) }
  "{assignment(study, finding)}, {warning(study, finding)}"
}

pub fn assignment(study: Study, finding: Finding) -> Text {
  claim (result == "unassigned")
    == every comparison in finding.comparisons { comparison.verdict is not :likely }

  likely(names(study, finding, :likely)) else "unassigned"
}

pub fn warning(study: Study, finding: Finding) -> Text {
  "only looks like {names(study, finding, :lookalike).join(" and ")}"
}

fn names(study: Study, finding: Finding, verdict: Verdict) -> List<Text> {
  finding.workshops(verdict).map(workshop => study.atlas.workshops[workshop].name)
}

// Such as "likely Harbour or River Bend", or none if there are no workshops.
fn likely(workshops: [Text]) -> Text? {
  if workshops.is_empty() { none } else { "likely {workshops.join(" or ")}" }
}

// What the list says under a fragment's summary. Each text begins a line.
pub fn details(profiled: ProfiledStudy, finding: Finding, is_pinned: Bool) -> List<Text> {
  study = profiled.study
  first = nearest(study, finding) + remarks(study, finding, is_pinned) + caution(study, finding)
  if hint(profiled, finding) is some(second) { [first, second] } else { [first] }
}

fn nearest(study: Study, finding: Finding) -> Text {
  claim if finding.comparisons.size > 0 {
    result == "Nearest is {measurement(study, finding.comparisons[0])}"
  }

  comparison = finding.comparisons.first() else return "No workshop has enough sherds to measure"
  "Nearest is {measurement(study, comparison)}"
}

pub fn measurement(study: Study, comparison: Comparison) -> Text {
  claim result.starts_with(study.atlas.workshops[comparison.workshop].name)
  claim result.ends_with(
    ", at {comparison.distance.to_fixed(2)} (limit {comparison.limit.to_fixed(2)})"
  )

  name = study.atlas.workshops[comparison.workshop].name
  "{name}, at {comparison.distance.to_fixed(2)} (limit {comparison.limit.to_fixed(2)})"
}

// What else a reader should know, to follow the conclusion.
pub fn remarks(study: Study, finding: Finding, is_pinned: Bool) -> Text {
  former = study.set_aside.get(finding.sample.name)
  origin = former.map(key => "; set aside from {study.workshop_name(key)}") else ""
  pinned = if is_pinned { "; off the plot" } else { "" }
  origin + pinned + substitution_note(study, finding.sample)
}

// Says which of a sample's readings are substituted.
pub fn substitution_note(study: Study, sample: Sample) -> Text {
  if not sample.has_substitutes() { return "" }
  "; substituted: {substituted_in([sample], study.elements).join(", ")}"
}

// Names each workshop that the fragment matches and that has strays.
fn caution(study: Study, finding: Finding) -> Text {
  var words = ""
  for position in finding.workshops(:likely) {
    workshop = study.atlas.workshops[position]
    count = study.strays_counted_in(workshop)
    if count == 0 { continue }
    strays = count.with_noun("stray sherd", "stray sherds")
    words.add("; matches {workshop.name}, which has {strays}")
  }

  words
}

// An unassigned fragment's odd element for its nearest workshop. There's none for any other
// fragment, or if no workshop is measured.
fn hint(profiled: ProfiledStudy, finding: Finding) -> Text? {
  claim (result is none)
    == (finding.comparisons.is_empty()
      or any comparison in finding.comparisons { comparison.verdict is :likely })

  if not finding.workshops(:likely).is_empty() { return none }
  comparison = try finding.comparisons.first()
  study = profiled.study
  odd = profiled.odd_element(finding, comparison)
  name = study.atlas.workshops[comparison.workshop].name
  "most at odds: {study.elements[odd.element]} {odd.reading.written()} "
    + "({name} has {odd.range.lowest.written()} to {odd.range.highest.written()}), "
    + "{odd.remaining.to_fixed(2)} remains"
}

// Such as "stray in Harbour".
pub fn stray_label(study: Study, found: WorkshopStray) -> Text {
  "stray in {study.workshop_name(found.workshop_key)}"
}

pub fn stray_summary(study: Study, found: WorkshopStray) -> Text {
  sample = found.stray.sample
  matches = likely(study.screening.likely_workshops(sample)) else "matches no workshop"
  "{sample.name}: {stray_label(study, found)}, {matches}"
}

pub fn stray_details(study: Study, stray: Stray) -> Text {
  "At {stray.distance.to_fixed(2)} from the kept sherds "
    + "(99% limit {stray.limit.to_fixed(2)}){substitution_note(study, stray.sample)}"
}
