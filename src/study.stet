// The whole analysis of a survey, which the picture, --distances and --why all show.
import ./atlas { Atlas, Workshop }
import ./finding { Finding }
import ./screening { Screening, WorkshopStray }
import ./sheet { Sheet }
import ./survey { Sample, Survey }

pub data Study {
  elements: List<Text>,
  atlas: Atlas,
  findings: List<Finding>,
  screening: Screening,  // Of the file as given, before anything is set aside.
  counted_strays: List<WorkshopStray> = [],  // The strays that are among the atlas's sherds.
  stray_counts: Map<Text, Int> = Map(),  // How many of those a workshop has, by its key.
  set_aside: Map<Text, Text> = Map(),  // The workshop's key for each stray that's now a fragment.
}

// Strays count like any other sherds.
pub fn Study.of(survey: Survey) -> Study {
  claim if succeeds { result.elements == survey.elements }

  // The atlas depends only on the known sherds, and a finding only on the atlas and its fragment.
  claim if succeeds { identical(result.atlas, Atlas.fit(survey.groups)) }
  claim if succeeds {
    result.findings.size == survey.fragments.size and every index, fragment in survey.fragments {
      identical(result.findings[index], Finding.of(fragment, result.atlas))
    }
  }

  claim if succeeds { result.set_aside.is_empty() }
  claim if succeeds { identical(result.screening, Screening.of(survey)) }
  claim if succeeds { identical(result.counted_strays, result.screening.strays()) }

  var study = Study.new(survey, Screening.of(survey))
  study.counted_strays = study.screening.strays()
  for found in study.counted_strays { study.stray_counts.increment(found.workshop_key) }
  study
}

// Studies the file as if the strays' workshop cells were blank. Moving them within the survey
// wouldn't quite do, since a workshop may have taken its spelling from a stray.
pub fn Study.setting_aside(text: Str) -> Study {
  claim if succeeds {
    identical(result.screening, Screening.of(Survey.of(Sheet.parse(text))))
  }

  claim if succeeds { result.counted_strays.is_empty() }
  claim if succeeds {
    every name: Text {
      result.set_aside.has(name) == result.screening.is_stray(name)
    }
  }

  claim if succeeds {
    blanked = Survey.of(Sheet.parse(text).blanking(Set.of(result.set_aside.keys())))
    result.elements == blanked.elements
      and identical(result.atlas, Atlas.fit(blanked.groups))
      and result.findings.size == blanked.fragments.size
      and every index, fragment in blanked.fragments {
        identical(result.findings[index], Finding.of(fragment, result.atlas))
      }
  }

  sheet = Sheet.parse(text)
  screening = Screening.of(Survey.of(sheet))
  set_aside = Map.of(screening.strays(), found => (found.stray.sample.name, found.workshop_key))
  var study = Study.new(Survey.of(sheet.blanking(Set.of(set_aside.keys()))), screening)
  study.set_aside = set_aside
  study
}

fn Study.new(survey: Survey, take screening: Screening) -> Study {
  atlas = Atlas.fit(survey.groups)
  findings = survey.fragments.map(fragment => Finding.of(fragment, atlas))
  Study { elements: survey.elements, atlas, findings, screening }
}

pub fn Study.strays_counted_in(self, workshop: Workshop) -> Int {
  @stray_counts.get(workshop.key) else 0
}

// The name that the atlas gives the workshop that has this key.
pub fn Study.workshop_name(self, key: Str) -> Text {
  @atlas.workshops[@atlas.position_of(key)].name
}

// Every sherd and fragment.
pub fn Study.samples(self) -> List<Sample> {
  @atlas.workshops.flat_map(workshop => workshop.samples())
    + @findings.map(finding => finding.sample)
}
