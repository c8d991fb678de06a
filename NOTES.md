# Notes

## Open questions
None.

## Rules that must always hold
1. A change becomes permanent only after both ends answer on the new channel.
2. Links on one mast are never assigned overlapping channels, even if a change is reversed.
3. No link is changed while a radio beyond it is in the middle of its own change.
4. No link is moved unless the reversals at both ends are armed, and the far end goes first. A
   rescue retunes only the near end, under its own reversal.
5. No mast stays stranded by a move, whichever message is lost and whenever the keeper is restarted.
   A stop never reports success while a move is open.
6. Every move is recorded once, and the record says truly whether it was kept.
7. No link is scanned while one of its radios, or one beyond it, is known to be in the middle of a
   technician's change.
8. A scan that waited is made once that change is over and the link is up, and free or urgent.
9. No scan or move begins on a busy link, unless that link is itself urgent. A busy neighbor is
   never shifted, or scanned for a shift, even if it's urgent too.
10. Busy hours only put work off, and never delay a rescue.
11. No link is moved or shifted to a closed channel. Only the rescue of a move that began before its
    channel was closed tunes a radio there, since rule 5 comes first.
12. Records that an earlier version wrote still open.
13. A rescue leaves alone a link that works, or may be coming back. None begins while the near end
    reports a signal on the old channel. Nor does one begin until the link has had a whole
    `reversal_seconds` there since the latest reversal of the move or of a rescue, unless the far end
    is known to have saved the new channel.
14. No move or shift is confirmed after its test heard the link drop out.
15. A neighbor is shifted only after a scan of it in the same try, and only for a link that still
    needs it. No shift begins if that link's latest measured poll is good, or its radios have said
    since that it's good. One that has begun is finished.

## Other rules

### Polls and channels
- A name is 1 to 100 small letters, digits and dashes, since a link's is also its file's.
- A poll that's missed while the keeper works on the link, or on one that leads to it, doesn't count.
- A link that is wholly down isn't moved, since its far end can't be told. One whose own polls show a
  change counts as not up either. It logs `changing`, and tries no scan.
- No link moves in the first three polls after a start, or until each neighbor's near radio has
  answered since then.
- Channels whose edges only touch don't overlap. For a guard band, space the frequencies out.
- A promise goes by the latest measured poll. Of equals, a move takes the channel that's listed first.
- A channel that was set by hand is taken as it is. If it overlaps a neighbor's and the link is
  poor, any free channel is worth a try.
- A plan avoids any channel that a neighbor's radio was last heard on, even if it's silent now.

### Technicians and dark masts
- Radios have no lock. So a technician who starts just after the radios were asked can be missed, by
  a scan as by a move.
- The one wait for a dark mast lasts as long as the keeper's own reversals, and holds up the moves of
  the links that lead to it. A move of the keeper's that isn't settled counts as dark too.
- A radio that went dark in a technician's change holds up its chain's moves, and the scans of the
  links that lead to it, until it answers or the keeper restarts. The log says why.
- If a change is heard of while the far end scans, the near end isn't scanned, and the whole scan
  waits. A spell of waiting lasts until the scan is made or fails, even if another link's change
  takes over.

### Neighbors
- A plan that should cure the link beats one that only helps it, even if that takes a shift. A shifted
  neighbor goes to a free channel, and never shifts a third link or swaps places. It stays there even
  if the move that it made room for fails.
- A try scans neighbors one at a time, for the best plan first, and stops once it has a plan. It skips
  one with no free channel. While a link of its own chain is known to be changing, it scans none, and
  logs `not moving yet`.
- A neighbor's scan that failed isn't repeated until the next try. One that had to wait becomes the
  neighbor's own, so rule 8 has it made even if the poor link no longer needs it. If no poll has
  measured a neighbor for `poor_polls` polls, its scan counts as one that has to wait.
- A poor link that found no plan tries again, without waiting for `retry_seconds`, once a neighbor has
  had its first scan or one that the try couldn't make, or one that was busy is free.

### Tests and outcomes
- A test takes a link to have come up once a radio reports a signal on the new channel, and the other
  doesn't deny it. It runs past its quarter of `reversal_seconds` if it still lacks five readings.
- A good reading is always good enough. Short of that, a poor link has to gain `min_gain_db`, and a
  shifted neighbor mustn't lose anything.
- A failed test waits for the reversal, so the link may be down for `reversal_seconds`.
- A move that ends on its old channel is "reversed", even if it never got as far as a retuning. One
  that someone else ends on a third channel is "overridden".

### Rescues
- A link whose move isn't settled holds both channels until the far end answers, and its rescues are
  repeated meanwhile. One is kept at the first reading, of any strength, in which the far end has
  saved the channel.
- For rule 13, a reversal counts as run out 1.25 reversal times after it was armed, or after a
  restart. The link's time to come back starts then, and the rescue begins within a poll of its end. A
  far end is known to have saved a channel once it has answered its confirmation or said so. That
  ends at a restart, and when a rescue hears no signal there, since a technician may have put it back.
- A rescue waits for its turn, even behind work that busy hours had held until then. It also waits
  while a neighbor answers from an overlapping channel, so rule 2 comes before rule 5. That doesn't
  let the neighbor move in its busy hours.

### Busy hours
- A range of days such as `mon-mon` is that one day.
- A scan begins with the call to its far end, and a move when it's recorded. Each step of a plan is a
  move of its own, so a link that becomes busy during its neighbor's shift waits.
- A move that was held is planned afresh, from a new scan. A shift that's held is logged under the
  busy neighbor's name.
- An owed move waits for the link's first measured poll in free time, which says if it's still poor.
  It doesn't cut `retry_seconds` short, so if an urgent move fails at 16:55, the owed one comes at
  17:10. A link that still stays poor on a new channel, while it's busy, is owed another.
- A debt that's due also ends if the shift that its move needs fails, if a neighbor's channel isn't
  known, or with a try to leave a closed channel, which stands for the owed move. A failed scan of
  the link's own, or a move that is only put off, leaves the debt.

### Closed channels
- A link that's newly found on a closed channel tries to leave without waiting for `retry_seconds`.
- One that found no way off tries again as soon as it comes to stay poor, so its ordinary move isn't
  put off. If a neighbor's channel wasn't known, the log names that neighbor, and the link also tries
  again as soon as it is. After a move that failed, it waits for `retry_seconds`.
- An ordinary move or a shift is recorded as that, even if it takes its link off a closed channel.

### Records and restarts
- No move starts while it can't be recorded. A rescue doesn't wait for the disk.
- `history` lists only the links that are described now.
- The keeper doesn't start on a damaged record, on an unsettled move of a link that is no longer
  described, or while another keeper uses the same folder.
- After a restart with an unsettled move, nothing is scanned or changed for 1.25 reversal times.
  If the move is still open then, other work waits one more, and for any rescue that's then due.
  That goes by the present `reversal_seconds`, so don't shorten it while a move isn't settled.
- Polls, scans, radios' last words and avoided channels are forgotten at a restart.
