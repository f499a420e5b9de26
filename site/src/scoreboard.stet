// The top row of the toolbar, where a trial is begun and followed, and the verdict that ends one.
import icons { Icon }
import widgets/dialog
import ./game
import ./stored_marks
import ./stored_records
import ./town { TownId }
import ./trial { Verdict }
import ./verdicts

// The mark is shown beside a best and in a verdict, so a town that has had no trial does without.
live id_to_mark: TownId? = {
  id = game.world.town.id()
  if game.world.trial is not none or stored_records.known.bests.has(id) { id } else { none }
}

task find_mark {
  run while @id_to_mark is some(id)

  stored_marks.read_or_work_out(id)
}

pub view Scoreboard() {
  report = game.report
  is_on_trial = report.seconds_left is not none

  <section class="scoreboard" aria-label="Trial">
    <Standing id={game.world.town.id()}/>
    if report.seconds_left is some(seconds) {
      <p class="progress">
        <b role="timer">"{seconds / 60}:{(seconds % 60).zero_pad(2)} left"</b>
        <span>"{report.holding_count()} of {report.signs.size} hold"</span>
      </p>
    }

    // It's one button, so that it keeps the focus.
    <button
      class.primary={not is_on_trial}
      on.click={if is_on_trial { game.give_up() } else { game.face_blizzard() }}
    >
      if is_on_trial { "Give up" } else { "Face the blizzard" }
    </button>
  </section>
  if verdicts.showing is some(verdict) {
    <VerdictDialog verdict={verdict} is_new_best={verdicts.is_new_best}/>
  }
}

view Standing(id: TownId) {
  best = stored_records.known.bests.get(id)?.score()

  <p class="standing">
    <span>
      <b>"Town {id.seed}"</b>
      if best is some(score) {
        " · Best: {score.describe()}"
        <span class="wide-only">", {score.added.with_commas()} added"</span>
        if stored_marks.earns_laurel(id, score) { " " <Laurel/> }
      }
    </span>
    if best is not none {
      " " <span class="mark">"Keeper's mark: {stored_marks.describe(id)}"</span>
    }
  </p>
}

pub view Laurel() {
  <span class="laurel"><Icon name={icons.leaf}/><span>"Laurel"</span></span>
}

// It comes unasked, so neither a tap on the town nor a Space that was meant for it dismisses it.
view VerdictDialog(verdict: Verdict, is_new_best: Bool) {
  (id, score) = (verdict.town.id(), verdict.score)

  <dialog.AlertDialog class="verdict" aria-label="Verdict" on.close={verdicts.dismiss()}>
    <h2 tabindex="-1" autofocus>"The blizzard has passed"</h2>
    <p>"You held " <b>"{score.describe()}"</b> ", with {score.added.with_commas()} heat added."</p>
    <p class.best={is_new_best}>
      if not is_new_best {
        "It's no new best."
      } else if stored_marks.earns_laurel(id, score) {
        "It's a new best, and it beats the keeper! " <Laurel/>
      } else {
        "It's a new best."
      }
    </p>
    <p class="mark">"Keeper's mark: {stored_marks.describe(id)}"</p>
    if not verdict.failures.is_empty() {
      <h3>"Floors that failed, at their lowest"</h3>
      <ul class="failures">
        for failure in verdict.failures {
          <li><span>{failure.name}</span> " " <b>"{failure.lowest}°"</b></li>
        }
      </ul>
    }
    <footer>
      <button class="primary" on.click={verdicts.dismiss()}>"Back to town"</button>
    </footer>
  </dialog.AlertDialog>
}
