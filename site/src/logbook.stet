// A station's or a vehicle's problems, both open and fixed.
import ../../src/problems { Logbook }
import ./problem_card { ProblemCard }

pub view LogbookSections(logbook: Logbook, is_first_page: Bool) {
  <section id="open" class="problems">
    <h2>"Open" <span class="count">"{logbook.open.size}"</span></h2>
    if logbook.open.is_empty() { <p class="nothing">"There are no open problems."</p> }
    for problem in logbook.open {
      <ProblemCard problem={problem}/>
    }
  </section>
  <section id="fixed" class="problems">
    <h2>"Fixed"</h2>
    if logbook.fixed.is_empty() {
      <p class="nothing">"Problems are kept here once they're fixed."</p>
    }
    for problem in logbook.fixed { <ProblemCard problem={problem}/> }
    <nav class="row" aria-label="Pages">
      if not is_first_page { <a href="?#fixed">"Latest fixes"</a> }
      if logbook.older is some(older) {
        <a class="end" href="?before={older}#fixed">"Older fixes"</a>
      }
    </nav>
  </section>
}
