// The rules of NOTES.md, in the words that claims use. None of this runs. It calls none of the code
// that it judges, however alike the two look, so that one slip can't change both.
import ../share/vocabulary { Section }
import ./records { Problem }

// ## What's in a briefing

// Rules 2 to 4. `was_known` says whether it was open when the reader last left, and `back` is when
// their shift starts. This is none for a problem that's left out.
pub spec fn section(problem: Problem, was_known: Bool, back: Moment) -> Section? {
  last = problem.entries[problem.entries.size - 1]
  if last.kind != :fixed { return if was_known { :standing } else { :new } }
  if was_known or last.at >= back { :fixed } else { none }
}

// The last entry before that moment decides, and with no such entry there was no problem yet.
pub spec fn was_open_before(problem: Problem, moment: Moment) -> Bool {
  any i, entry in problem.entries {
    entry.at < moment
      and entry.kind != :fixed
      and every later in i + 1..problem.entries.size { problem.entries[later].at >= moment }
  }
}
