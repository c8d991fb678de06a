# Notes

## Open questions
None.

## Rules that must always hold
1. A change becomes permanent only after both ends answer on the new channel.
2. Links on one mast are never assigned overlapping channels, even if a change is reversed.
3. No link is changed while a radio beyond it is in the middle of its own change.
4. No link is moved unless the reversals at both ends are armed, and the far end goes first. A
   rescue retunes only the near end, under its own reversal.
5. No mast stays stranded by a move, whichever message is lost and whenever the keeper is restarted.
   A stop never reports success while a move is open.
6. Every move is recorded once, and the record says truly whether it was kept.
7. No link is scanned while one of its radios, or one beyond it, is known to be in the middle of a
   technician's change.
8. A scan that waited is made once that change is over and the link is up, and free or urgent.
9. No scan or move begins on a busy link, unless that link is itself urgent. A busy neighbor is
   never shifted, or scanned for a shift, even if it's urgent too.
10. Busy hours only put work off, and never delay a rescue.
11. No link is moved or shifted to a closed channel. Only the rescue of a move that began before its
    channel was closed tunes a radio there, since rule 5 comes first.
12. A description that closes nothing behaves as it did before `closed_mhz`, and old records
    still open.
13. No rescue begins until the link has had a whole `reversal_seconds` on its old channel since the
    latest reversal of the move or of a rescue, unless the far end is known to have saved the new one.
14. A rescue never takes down a link that's known to work: none begins while the near end reports a
    signal on the old channel.
15. No move or shift is confirmed after its test heard the link drop out.
16. A neighbor is shifted only after a scan of it in the same try, and only for a link that still
    needs it: no shift begins if that link's latest measured poll is good. One that has begun
    is finished.

## Other rules
- Radios speak PROTOCOL.md, with whole numbers only and no lock. So a technician who starts just
  after the radios were asked can be missed, by a scan as by a move.
- A dark mast holds up the moves of the links that lead to it for one wait only, which lasts as long
  as the keeper's own reversals. That misses a technician's change with a longer timer, if its radios
  were never heard in it. A move of the keeper's that isn't settled counts as dark too.
- A radio that went dark in a technician's change holds up its chain's moves, and the scans of the
  links that lead to it, until it answers or the keeper restarts. The log says why.
- A stop goes on with rescues for five reversal times, and then exits with 1. Rule 5 then depends on
  someone starting the keeper again.
- If a change is heard of while the far end scans, the near end isn't scanned, and the whole scan waits.
- A link whose own polls show a change counts as not up. It logs `changing`, and tries no scan.
- A spell of waiting lasts until the scan is made or fails, even if another link's change takes over.
- A poor link that found no plan tries again once a neighbor has had its first scan or one that the
  try couldn't make, or one that was busy is free, without waiting for `retry_seconds`.
- A try scans neighbors one at a time, for the best plan first, and stops once it has a plan. One with
  no free channel isn't scanned. One that no poll has measured for `poor_polls` polls counts as a scan
  that has to wait.
- A neighbor's scan that had to wait becomes its own, so rule 8 has it made even if the poor link no
  longer needs it. The next try still scans afresh. One that failed isn't repeated until the next try.
- While a link of its chain is known to be changing, a poor link scans no neighbor, and logs `not
  moving yet`. A move that's put off keeps the link's own scan until the link recovers, but never a
  neighbor's.
- A range of days such as `mon-mon` is that one day.
- A scan begins with the call to its far end, and a move when it's recorded. Each step of a plan is a
  move of its own, so a link that becomes busy during its neighbor's shift waits.
- A move that was held is planned afresh, from a new scan.
- A shift that is held is logged under the busy neighbor's name.
- An owed move waits for the link's first measured poll in free time, which says if it's still poor.
- An owed move counts as tried if the shift that it needs fails. It finds no channel if a neighbor's
  isn't known. A failed scan of its own, or a move that is only put off, leaves the debt.
- An owed move doesn't cut `retry_seconds` short. If an urgent move fails at 16:55, the owed one
  comes at 17:10.
- A link that still stays poor on a new channel, while it's busy, is owed another move.
- A link that's newly found on a closed channel tries to leave without waiting for `retry_seconds`.
  After a start it waits three polls, as every move does.
- A try to leave a closed channel stands for an owed move that's due, and ends the debt as that
  would. It too finds no channel if a neighbor's isn't known, and the log then names the neighbor.
  The link tries again as soon as that channel is known.
- A link that found no way off a closed channel tries again as soon as it comes to stay poor, so its
  ordinary move isn't put off. After a move that failed, it waits for `retry_seconds` as ever.
- An ordinary move or a shift is recorded as that, even if it takes its link off a closed channel.
- A rescue waits for its turn as ever, also behind work on its chain that was held until then.
- Channels whose edges only touch don't overlap. For a guard band, space the frequencies out.
- A link that is wholly down isn't moved, since its far end can't be told.
- A link isn't scanned or changed while the keeper is working on any other link of its chain.
- A channel promises an end its signal-to-noise ratio at the latest measured poll, plus how much
  quieter the channel is there. A link is promised the lower of its two, and "quietest" means the best
  promise. Of equals, a move takes the one that's listed first.
- A neighbor is shifted only if no free channel would do as much: cure the link, or else help it.
- No shift begins if the poor link's radios have said, since its latest poll, that it's good.
- A shifted neighbor goes to a free channel, and never shifts a third link or swaps places.
- A test takes a link to have come up once a radio reports a signal on the new channel, and the other
  doesn't deny it. It runs past its quarter of `reversal_seconds` if it still lacks five readings.
- A test's readings all have to be good. Short of good, a poor link has to gain `min_gain_db`, a
  neighbor mustn't lose anything, and a move `after busy hours` or `off a closed channel` isn't kept.
- A rescue is kept at the first reading, of any strength, in which the far end has saved the channel.
- A reversal counts as run out 1.25 reversal times after it was armed, or after a restart. The link's
  time to come back starts then, and the rescue begins within a poll of its end.
- A far end is known to have saved a channel once it has answered its confirmation or said so. That
  ends at a restart, and when a rescue hears no signal there, since a technician may have put it back.
- A rescue waits while a neighbor answers from an overlapping channel, so rule 2 comes before rule 5.
  That doesn't let the neighbor move in its busy hours.
- A neighbor stays where it was shifted to, even if the move that it made room for fails.
- A failed test waits for the reversal, so the link may be down for `reversal_seconds`.
- A move whose outcome is unknown is "not settled". Its link holds both channels until the far end
  answers. Meanwhile the near end keeps trying each, unless it hears a signal on the old one.
- A move that ends on its old channel is "reversed", even if it never got as far as a retuning. One
  that someone else ends on a third channel is "overridden".
- A channel that was set by hand is taken as it is. If it overlaps a neighbor's and the link is
  poor, any free channel is worth a try.
- A plan avoids any channel that a neighbor's radio was last heard on, even if it's silent now.
- A poll that's missed while the keeper works on the link, or on one that leads to it, doesn't count.
- A link doesn't move until each neighbor's near radio has answered since the keeper started.
- No move starts while it can't be recorded. A rescue doesn't wait for the disk.
- After a restart with an unsettled move, nothing is scanned or changed for 1.25 reversal times.
  If the move is still open then, other work waits one more, and for any rescue that's then due.
  That goes by the present `reversal_seconds`, so don't shorten it while a move isn't settled.
- The keeper doesn't start on a damaged record, on an unsettled move of a link that is no longer
  described, or while another keeper uses the same folder.
- Polls, scans, radios' last words, avoided channels and owed moves are forgotten at a restart.
- `history` lists only the links that are described now.
- A name is 1 to 100 small letters, digits and dashes, since a link's is also its file's.
