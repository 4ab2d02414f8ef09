// What an entry in a problem's history says.
import ../../share/vocabulary { Heading }
import ../../src/problems { Problem }

// An edit has no words of its own, so it says what it changed.
pub fn text_of(problem: Problem, position: Size) -> Text {
  entry = problem.entries[position]
  :edited(heading) = entry.kind else return entry.text
  was = heading_before(problem, position)
  var changes = List<Text>()
  if heading.title != was.title {
    changes.push("Title changed from “{was.title}” to “{heading.title}”.")
  }

  if heading.urgency != was.urgency {
    changes.push("Urgency changed from {was.urgency.label} to {heading.urgency.label}.")
  }

  changes.join(" ")
}

fn heading_before(problem: Problem, position: Size) -> Heading {
  for entry in reverse problem.entries[..position] {
    if entry.kind is :edited(heading) { return heading }
  }

  problem.reported
}
