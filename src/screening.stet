// The check for strays, made on every workshop of a survey. It needs no axes.
import ./strays { Sifted, Stray }
import ./survey { Sample, Survey }

// One workshop after the check. `name` and `key` are its group's.
pub data Screened { name: Text, key: Text, sifted: Sifted }

pub data Screening { elements: List<Text>, workshops: List<Screened> }

// A stray, and the workshop that the file puts it in. That goes by key, since a workshop may be
// spelled another way once its strays are set aside.
pub data WorkshopStray { workshop_key: Text, stray: Stray }

pub fn Screening.of(survey: Survey) -> Screening {
  // Each workshop is checked on its own sherds alone.
  claim result.elements == survey.elements
  claim result.workshops.size == survey.groups.size
  claim every index, group in survey.groups {
    result.workshops[index].name == group.name
      and result.workshops[index].key == group.key
      and identical(result.workshops[index].sifted, strays.sift(group.sherds))
  }

  workshops = survey.groups.map(group => Screened {
    name: group.name,
    key: group.key,
    sifted: strays.sift(group.sherds),
  })

  Screening { elements: survey.elements, workshops }
}

pub spec fn Screening.is_stray(self, name: Str) -> Bool {
  any workshop in @workshops {
    any stray in workshop.sifted.strays { stray.sample.name == name }
  }
}

// Every stray, sorted by name.
pub fn Screening.strays(self) -> List<WorkshopStray> {
  claim result.size == @workshops.sum(workshop => workshop.sifted.strays.size)
  claim every name: Text {
    result.any(found => found.stray.sample.name == name) == @is_stray(name)
  }

  // Each has the key of the workshop that it was found in.
  claim every found in result {
    any workshop in @workshops {
      workshop.key == found.workshop_key
        and any stray in workshop.sifted.strays { identical(stray, found.stray) }
    }
  }

  var all = List<WorkshopStray>()
  for workshop in @workshops {
    for stray in workshop.sifted.strays {
      all.push(WorkshopStray { workshop_key: workshop.key, stray })
    }
  }

  all.sorted_by(found => found.stray.sample.name[..])
}

// The names of the workshops that are too small to check.
pub fn Screening.unchecked_workshops(self) -> List<Text> {
  @workshops.filter_map(workshop => if workshop.sifted.is_checked() { none } else { workshop.name })
}

spec fn is_close(ratios: [F64], workshop: Screened) -> Bool {
  workshop.sifted.spread is some(spread) and spread.distance(ratios) <= spread.limit
}

// The names of the workshops whose kept sherds this sample would match as a fragment, nearest
// first.
pub fn Screening.likely_workshops(self, sample: Sample) -> List<Text> {
  claim every name: Text {
    result.has(name) == any workshop in @workshops {
      workshop.name == name and is_close(sample.log_ratios(), workshop)
    }
  }

  ratios = sample.log_ratios()
  var matches = List<(Text, F64)>()
  for index, workshop in @workshops {
    invariant every name: Text {
      matches.any(((matched, _)) => matched == name)
        == any done in @workshops[..index] { done.name == name and is_close(ratios, done) }
    }

    spread = workshop.sifted.spread else continue
    distance = spread.distance(ratios)
    if distance <= spread.limit { matches.push((workshop.name, distance / spread.limit)) }
  }

  matches.sorted_by(((_, remoteness)) => remoteness).map(((name, _)) => name)
}
