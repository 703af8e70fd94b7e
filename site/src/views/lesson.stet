// Before a practice bout: the drills to choose from, and the advice for the chosen one.
import ../ringside
import ../rules/drills { Drill }
import ../words

pub view Lesson(drill: Drill) {
  <section class="paper" aria-label="Practice">
    <p class="eyebrow">"Practice with {words.name_of(drill.partner)}"</p>
    <h2>{drill.title}</h2>
    <p>{drills.advice_for(drill)}</p>
    <p>"This isn't scored, and no rival is watching."</p>
  </section>
}

pub view DrillChoices(chosen: Drill) {
  <div class="drills" role="group" aria-label="Drills">
    for drill in Drill.all {
      <button aria-pressed={drill == chosen} on.click={ringside.clear_for(drill)}>
        "{Int(drill) + 1}. {drill.title}"
      </button>
    }
  </div>
}
