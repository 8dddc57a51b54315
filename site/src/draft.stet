// A tab's own copy of the records, while it has calls that the browser hasn't saved.
import ./records { Records }

// `base` is what the browser held when this tab last tried to save.
pub data Draft { base: Records, records: Records }

pub fn Draft.is_mid_game(self) -> Bool { @records.unfinished is not none }

// Once another tab has saved, this one's game can only be played out unsaved, since saving it would
// undo what the other did.
pub fn Draft.is_stranded(self, saved: Records) -> Bool { @base != saved and @is_mid_game() }

// The records that the tab goes by, now that the browser holds `saved`. When a stranded game ends,
// the draft gives way, and only its ledges are kept.
pub fn Draft.over(self, saved: Records) -> Records {
  claim if @base == saved or @records.unfinished is not none { identical(result, @records) }

  // What may be saved brings back nothing that another tab erased, and loses nothing that it added.
  claim if @base != saved and not @is_stranded(saved) {
    identical(
      (result.games, result.listed, result.unfinished),
      (saved.games, saved.listed, saved.unfinished),
    )
  }

  if @base == saved or @is_mid_game() { return @records }
  var merged = saved
  merged.remember(@records.ledges.filter(ledge => not @base.ledges.has(ledge)))
  merged
}
