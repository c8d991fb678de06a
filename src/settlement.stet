// Works out how a move ended, when the keeper didn't see both ends confirm it.
import ./records { Move, Outcome }
import ./status { Reading }

pub type Settlement = ended(Outcome) | needs_rescue | undecided

pub fn judge(move: Move, reading: Reading) -> Settlement {
  // A move ends just when both ends are at rest on one channel, and its outcome says which.
  claim (result is :ended(_))
    == (reading.near is some(near)
      and reading.far is some(far)
      and near.change is none
      and far.change is none
      and near.channel == near.saved
      and far.channel == far.saved
      and near.saved == far.saved)
  claim if result is :ended(outcome) and reading.far is some(far) {
    (outcome is :kept) == (far.saved == move.to)
      and (outcome is :overridden) == (far.saved != move.to and far.saved != move.from)
  }

  // A link that works is left alone.
  claim if reading.near?.snr_db is not none { result is not :needs_rescue }

  // A mast that may be stranded is always looked for.
  claim if reading.near is some(near) and reading.far is none {
    (result is :needs_rescue)
      == (near.change is none
        and near.channel == move.from
        and near.saved == move.from
        and near.snr_db is none)
  }

  near = reading.near else return :undecided
  if reading.is_changing() { return :undecided }
  if reading.far?.saved == near.saved {
    if near.saved == move.to { return :ended(:kept) }
    return :ended(if near.saved == move.from { :reversed } else { :overridden })
  }

  if near.snr_db is not none { return :undecided }

  // A silent far end may have kept the change while the near end reversed it.
  may_have_kept = reading.far is none or reading.far?.saved == move.to
  if near.saved == move.from and may_have_kept { :needs_rescue } else { :undecided }
}
