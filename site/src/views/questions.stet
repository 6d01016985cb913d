// The buttons that discard a village or a planet, and the questions that they ask first.
import widgets/dialog
import ../game
import ../presses
import ../rules/voyage { Voyage }

// What a button discards, its label, and the two answers to its question.
pub table Discard | label: Str      | accept: Str | decline: Str {
  planet          | "New planet"    | "Leave"     | "Stay"
  village         | "Set out again" | "Set out"   | "Keep it"
}

table Question     | title: Str                      | detail: Str? {
  planet           | "Leave this planet?"            | "Its roads and its atlas will be lost."
  finished_atlas   | "Give up the finished atlas?"   | none
  finished_village | "Give up the finished village?" | none
  savable_village  | "Give up this village?"         | "It can still try the year again."
}

fn question_before(what: Discard, voyage: Voyage) -> Question? {
  if what == :planet { return :planet }
  if voyage.atlas.is_complete() { return :finished_atlas }
  if voyage.hauls.is_finished() { return :finished_village }
  if voyage.may_try_again() and voyage.atlas.charted_count() > 0 { :savable_village } else { none }
}

fn ask(question: Question, what: Discard) -> Bool {
  // A question brings up its answers, and then brings back the buttons that it covered.
  presses.drop_held()
  is_sure = await dialog.confirm(
    question.title,
    detail: question.detail else "",
    accept: what.accept,
    decline: what.decline,
    is_destructive: true,
  )
  presses.drop_held()
  is_sure
}

fn discard(what: Discard) {
  match what {
    :planet => game.settle_new_planet()
    :village => game.set_out_again()
  }
}

pub view DiscardButton(what: Discard, ...button) {
  var asked: Question? = none

  fn ask_or_discard() {
    @asked = question_before(what, game.voyage)
    if @asked is none { discard(what) }
  }

  // A task stops with its view, so the question goes if another tab replaces the voyage.
  task await_answer {
    run while @asked is not none

    is_sure = await ask(@asked else return, what)
    @asked = none
    if is_sure { discard(what) }
  }

  <button on.click={ask_or_discard()} ...>{what.label}</button>
}
