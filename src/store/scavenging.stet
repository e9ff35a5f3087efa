// A scavenge has two halves. The survey reads every label and writes nothing. The repair reports
// what was found, and then writes, so that the pages and the directory agree with it. Whatever
// writes has a name that says what it does if a write fails.
part of store

pub type Saving = saved | unsaved

// Checks every page, and changes nothing.
pub fn Store.survey(self, now: Moment) -> Survey {
  Survey(@volume.scan(), @directory.documents, now)
}

fn Store.scavenge_or_fail(edit self, cause: Cause) { @repair_or_fail(cause, @survey(Clock.now())) }

// A store can be read and checked even on a drive that's full or can't be written, so a repair that
// fails only leaves the directory unsaved.
pub fn Store.scavenge_or_go_on(edit self, cause: Cause) -> Survey {
  claim if succeeds and @saving() is :saved { io.save returned _ }
  claim if succeeds {
    any Volume.scan returned readings {
      identical(result, Survey(readings, old @directory.documents, result.checked_at))
    }
  }

  survey = @survey(Clock.now())
  @repair_or_fail(cause, survey) catch e { @unsaved_reason = "{e}" }
  survey
}

// Whether the last scavenge or change got as far as saving the directory.
pub fn Store.saving(self) -> Saving {
  if @unsaved_reason is none { :saved } else { :unsaved }
}

spec fn was_heard(survey: Survey) -> Bool {
  any Listener.surveyed(_, reported) returned _ { identical(reported, survey) }
}

// The survey has to be of the pages as they are now.
pub fn Store.repair_or_fail(edit self, cause: Cause, survey: Survey) {
  // Nothing is written, and the old directory isn't forgotten, until the survey has been reported.
  claim before Survey.repair(repaired) { identical(repaired, survey) and was_heard(survey) }
  claim before Store.publish { was_heard(survey) }
  claim was_heard(survey) or identical(@directory, old @directory)

  @trust = :doubted(cause)
  Listener.surveyed(cause, survey)
  @directory = survey.repair(edit @volume)
  @publish()
}
