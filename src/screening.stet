// The check for strays, made on every workshop of a survey. It needs no axes.
import ./strays { Sifted, Stray }
import ./survey { Sample, Survey }

// `names` and `workshops` follow the order of the survey's groups.
pub data Screening { elements: List<Text>, names: List<Text>, workshops: List<Sifted> }

pub fn Screening.of(survey: Survey) -> Screening {
  // Each workshop is checked on its own sherds alone.
  claim result.elements == survey.elements
  claim result.names.size == result.workshops.size == survey.groups.size
  claim every index, group in survey.groups {
    result.names[index] == group.name
      and identical(result.workshops[index], strays.sift(group.sherds))
  }

  Screening {
    elements: survey.elements,
    names: survey.groups.map(group => group.name),
    workshops: survey.groups.map(group => strays.sift(group.sherds)),
  }
}

pub spec fn Screening.is_stray(self, name: Str) -> Bool {
  any workshop in @workshops {
    any stray in workshop.strays { stray.sample.name == name }
  }
}

// Every stray, with its workshop's position, sorted by name.
pub fn Screening.strays(self) -> List<(Int, Stray)> {
  claim result.size == @workshops.sum(workshop => workshop.strays.size)
  claim every name: Text {
    result.any(((_, stray)) => stray.sample.name == name) == @is_stray(name)
  }

  var found = List<(Int, Stray)>()
  for index, workshop in @workshops {
    for stray in workshop.strays { found.push((index, stray)) }
  }

  found.sorted_by(((_, stray)) => stray.sample.name[..])
}

spec fn is_close(ratios: [F64], workshop: Sifted) -> Bool {
  workshop.spread is some(spread) and spread.distance(ratios) <= spread.limit
}

// The workshops whose kept sherds this sample would match as a fragment, nearest first.
pub fn Screening.likely_workshops(self, sample: Sample) -> List<Int> {
  claim every index, workshop in @workshops {
    result.has(index) == is_close(sample.log_ratios(), workshop)
  }

  ratios = sample.log_ratios()
  var matches = List<(Int, F64)>()
  for index, workshop in @workshops {
    invariant every other: Int {
      matches.any(((matched, _)) => matched == other)
        == (0 <= other < index and is_close(ratios, @workshops[other]))
    }

    spread = workshop.spread else continue
    distance = spread.distance(ratios)
    if distance <= spread.limit { matches.push((index, distance / spread.limit)) }
  }

  matches.sorted_by(((_, remoteness)) => remoteness).map(((index, _)) => index)
}
