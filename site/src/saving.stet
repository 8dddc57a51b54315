// The records as this tab knows them, and how a change to them is saved.
//
// They're the ones that the browser holds, unless it has failed to save a call. The tab then plays
// on from a draft of its own, which it tries to save with each later call.
import locale
import ./draft { Draft }
import ./records { Records, Sitting, Stop }
import ./scorecard { Answer }
import ./stored

// This is none unless the tab's last call is still unsaved.
var draft: Draft? = none

pub live records = @draft?.over(stored.records) else stored.records
pub live cannot_save = stored.has_failed or @draft is not none

// The game that can be continued.
pub live unfinished = if @has_every_call { @records.unfinished } else { none }

// A call that was lost breaks the seal, but the tab that made it still has it in its draft.
live has_every_call = stored.is_sealed or @draft?.is_mid_game() == true

// Why a game that this tab has seen as far as this can't go on here, if it can't.
pub fn stop_for(seen: Sitting) -> Stop? { @records.stop_for(seen, @has_every_call) }

// Takes a game's first call, and returns the game as it now stands.
pub fn begin(ledge: Int, first: Answer) -> Sitting {
  var changed = copy @records
  begun = changed.begin(ledge, first)
  keep(changed)
  begun
}

// Takes a later call in the same way, or returns none if the records refuse it.
pub fn go_on(seen: Sitting, answer: Answer) -> Sitting? {
  today = locale.local_date(Clock.now()) else panic("the browser knows its own time zone")
  var changed = copy @records
  if not changed.go_on(seen, answer, today) { return none }
  keep(changed)
  seen.after(answer)
}

// Keeps the records that a call has left, in the browser if it can and otherwise in the draft.
fn keep(changed: Records) {
  @draft = match @draft {
    // Another tab has saved since, so the browser's records and their seal are that tab's now.
    some(own) if own.is_stranded(stored.records) => Draft { ..own, records: changed }
    else => save_or_draft(changed)
  }
}

// Returns none if the browser now holds these records, and otherwise a draft of them.
fn save_or_draft(changed: Records) -> Draft? {
  if stored.write_sealed(changed) { return none }
  Draft { base: stored.records, records: changed }
}

// Returns false, and changes nothing, if the browser won't save the erased record.
pub fn erase_record() -> Bool {
  stored.catch_up()
  var erased = copy @records
  erased.erase()
  if not stored.write(erased) { return false }
  @draft = none
  true
}
