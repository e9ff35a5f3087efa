// Scavenging: reading every label, and making the pages and the directory agree with what they say.
part of store

fn Store.scavenge(edit self, cause: Cause) { @repair(cause, @inspect(Clock.now())) }

// A store can be read and checked even on a drive that's full or can't be written.
fn Store.scavenge_to_read(edit self, cause: Cause) -> Survey {
  survey = @inspect(Clock.now())
  @repair(cause, survey) catch e { @unsaved_reason = "{e}" }
  survey
}

// Scavenges whether or not a hint was wrong. Returns what it found, and whether it saved the
// result.
pub fn Store.check(edit self) -> (Survey, Bool) {
  claim if succeeds and result.1 { io.save returned _ }
  claim if succeeds {
    any Volume.scan returned readings {
      identical(result.0, Survey(readings, old @directory.documents, result.0.checked_at))
    }
  }

  survey = @scavenge_to_read(:requested)
  (survey, @unsaved_reason is none)
}

// Checks every page as a scavenge does, but changes nothing.
pub fn Store.inspect(self, now: Moment) -> Survey {
  Survey(@volume.scan(), @directory.documents, now)
}

spec fn is_reported(survey: Survey) -> Bool {
  any Listener.surveyed(_, reported) returned _ { identical(reported, survey) }
}

// The rest of a scavenge, for a survey of the pages as they are now.
pub fn Store.repair(edit self, cause: Cause, survey: Survey) {
  // Nothing is written, and the old directory isn't forgotten, until the survey has been reported.
  claim before Survey.repair(repaired) { identical(repaired, survey) and is_reported(survey) }
  claim before Store.publish { is_reported(survey) }
  claim is_reported(survey) or identical(@directory, old @directory)

  @trust = :doubted(cause)
  Listener.surveyed(cause, survey)
  @directory = survey.repair(edit @volume)
  @publish()
}
