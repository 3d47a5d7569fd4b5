// The check for strays, made on every workshop of a survey. It needs no axes.
import ./strays { Sifted, Stray }
import ./survey { Sample, Survey }

// `names` and `workshops` follow the order of the survey's groups.
pub data Screening { elements: List<Text>, names: List<Text>, workshops: List<Sifted> }

pub fn Screening.of(survey: Survey) -> Screening {
  Screening {
    elements: survey.elements,
    names: survey.groups.map(group => group.name),
    workshops: survey.groups.map(group => strays.sift(group.sherds)),
  }
}

// Every stray, with its workshop's position, sorted by name.
pub fn Screening.strays(self) -> List<(Int, Stray)> {
  var found = List<(Int, Stray)>()
  for index, workshop in @workshops {
    for stray in workshop.strays { found.push((index, stray)) }
  }

  found.sorted_by(((_, stray)) => stray.sample.name[..])
}

// The workshops whose kept sherds this sample would match as a fragment, nearest first.
pub fn Screening.likely_workshops(self, sample: Sample) -> List<Int> {
  ratios = sample.log_ratios()
  var matches = List<(Int, F64)>()
  for index, workshop in @workshops {
    spread = workshop.spread else continue
    distance = spread.distance(ratios)
    if distance <= spread.limit { matches.push((index, distance / spread.limit)) }
  }

  matches.sorted_by(((_, remoteness)) => remoteness).map(((index, _)) => index)
}
