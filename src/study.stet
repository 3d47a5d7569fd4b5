// The whole analysis of a survey, which the picture, --distances and --why all show.
import ./atlas { Atlas, Workshop }
import ./finding { Finding }
import ./screening { Screening }
import ./sheet { Sheet }
import ./strays { Stray }
import ./survey { Sample, Survey }

// `screening` is of the file as given, and its workshops are in the same order as the atlas's.
// `set_aside` is empty unless the strays were made fragments, and then gives each one's workshop.
pub data Study {
  elements: List<Text>,
  atlas: Atlas,
  findings: List<Finding>,
  screening: Screening,
  set_aside: Map<Text, Int>,
}

// Strays count like any other sherds.
pub fn Study.of(survey: Survey) -> Study {
  claim if succeeds { result.elements == survey.elements }

  // The atlas depends only on the known sherds, and a finding only on the atlas and its fragment.
  claim if succeeds { identical(result.atlas, Atlas.fit(survey.groups)) }
  claim if succeeds {
    result.findings.size == survey.fragments.size and every index, fragment in survey.fragments {
      identical(result.findings[index], Finding.of(fragment, result.atlas))
    }
  }

  claim if succeeds { result.set_aside.is_empty() }
  claim if succeeds { identical(result.screening, Screening.of(survey)) }

  Study.new(survey, Screening.of(survey), Map())
}

// Studies the file as if the strays' workshop cells were blank. Moving them within the survey
// wouldn't quite do, since a workshop may have taken its spelling from a stray.
pub fn Study.setting_aside(text: Str) -> Study {
  claim if succeeds {
    identical(result.screening, Screening.of(Survey.of(Sheet.parse(text))))
  }

  claim if succeeds {
    every name: Text {
      result.set_aside.has(name) == result.screening.is_stray(name)
    }
  }

  claim if succeeds {
    blanked = Survey.of(Sheet.parse(text).blanking(Set.of(result.set_aside.keys())))
    result.elements == blanked.elements
      and identical(result.atlas, Atlas.fit(blanked.groups))
      and result.findings.size == blanked.fragments.size
      and every index, fragment in blanked.fragments {
        identical(result.findings[index], Finding.of(fragment, result.atlas))
      }
  }

  sheet = Sheet.parse(text)
  screening = Screening.of(Survey.of(sheet))
  set_aside = Map.of(screening.strays(), ((workshop, stray)) => (stray.sample.name, workshop))
  Study.new(Survey.of(sheet.blanking(Set.of(set_aside.keys()))), screening, set_aside)
}

fn Study.new(survey: Survey, take screening: Screening, take set_aside: Map<Text, Int>) -> Study {
  atlas = Atlas.fit(survey.groups)
  findings = survey.fragments.map(fragment => Finding.of(fragment, atlas))
  Study { elements: survey.elements, atlas, findings, screening, set_aside }
}

// The strays that are among the atlas's sherds, each with its workshop's position.
pub fn Study.counted_strays(self) -> List<(Int, Stray)> {
  if @set_aside.is_empty() { @screening.strays() } else { [] }
}

pub fn Study.strays_counted_in(self, workshop: Int) -> Int {
  if @set_aside.is_empty() { @screening.workshops[workshop].strays.size } else { 0 }
}

pub fn Study.substituted_elements(self, sample: Sample) -> List<Text> {
  claim result.size == sample.readings.count(reading => reading is :below_limit(_))
  claim every index, reading in sample.readings {
    if reading is :below_limit(_) { index < @elements.size and result.has(@elements[index]) }
  }

  var names = List<Text>()
  for index, reading in sample.readings {
    if reading.is_substituted() { names.push(@elements[index]) }
  }

  names
}

// The elements that are substituted in any of a workshop's sherds.
pub fn Study.substituted_in_sherds(self, workshop: Workshop) -> List<Text> {
  claim every name: Text {
    result.has(name) == any index, element in @elements {
      element == name and any sherd in workshop.sherds {
        sherd.sample.readings.get(index) is some(:below_limit(_))
      }
    }
  }

  survey.substituted_in(workshop.sherds.map(sherd => sherd.sample), @elements)
}

// The elements that are substituted in any sherd or fragment.
pub fn Study.elements_with_substitutes(self) -> List<Text> {
  sherds = @atlas.workshops.flat_map(workshop => workshop.sherds.map(sherd => sherd.sample))
  samples = sherds + @findings.map(finding => finding.sample)
  Set.of(samples.flat_map(sample => @substituted_elements(sample))).keys().sorted()
}
