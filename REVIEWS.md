# Reviews

These describe the commits that they name. Bugs 1 to 9 have since been fixed, and the owner has settled
every question as the program stood. README.md has the limits that remain.

## 2027-01-08, at 9926643

Four bugs, and no panic, lost record, overlap, or move to a closed channel.

**Tried on the built program,** with pretend radios: malformed, repeated and misplaced `closed_mhz`,
edges that touch, odd widths, URL spellings, `hours` at the week's end and in years 1 and 9999,
records from the build before, a record cut short, a data folder that's a link or is removed in use,
two keepers, a kill in a move, and `nohup`. `check` takes 3 s on 2,000 links with 10,000 ranges.

**Tried on the simulated radios,** in tests that aren't committed: the cases below, and 60 random
runs in which every link starts on a closed channel, each loses up to 24% of its calls, scans drop
links and the keeper is killed three times. Once the losses stopped, every link had left, with one
kept move each.

### Bugs, worst first

The chain is `trunk` on 5180, `market` on 5200 and `clinic` on 5180. Each is 20 MHz wide, and may use
5180, 5200, 5220, 5240 or 5260. Every channel gives 30 dB unless the case says otherwise, and the
policy is the default.

**1. Needless rescues cut off a working link, without end.**
- *Input:* `clinic` is busy `mon-fri 08:00-17:00`. On Friday at 07:45 `trunk` falls to a usable
  13 dB. Just as its move begins, its far radio stops answering calls, before it's armed. That radio
  still carries traffic, as when only its web server has hung.
- *Right:* `trunk` is left on 5180. The far end was never armed or told to tune, the near end
  reports `snr_db` 13 on 5180, and `market` and `clinic` answer through it. No mast is stranded.
- *Seen:* after `a reversal couldn't be armed`, the keeper logs `looking for the far end on 5220/20`
  and takes the near end there for two minutes, over and over. From 08:00 to 10:00, every village was
  cut off for 4,140 of 7,200 seconds, and it was still going on. The built program does the same, and
  a stop exits with 1. NOTES.md has the near end keep trying when an outcome is unknown, but here the
  keeper is itself the only cause of the outage.

**2. A move is kept though the link was down for most of its test.**
- *Input:* `5190-5210` is closed. 5240 and 5260 give `market` a steady 25 dB. 5220 scans quietest,
  but there the link is down for 50 s and then up at 30 dB for 15 s, in turn.
- *Right:* the move to 5220 is reversed, and the next try takes 5240. README.md says that such a move
  "is kept only if all its readings are good", and `status` calls a reading with no signal `down`.
- *Seen:* `market 5200/20 > 5220/20 off a closed channel: kept`. In the next 7.5 hours the log says
  `link market: down` 415 times, and the link is never moved again. The built program also keeps the
  move when the near end says, in three readings of four, that it doesn't hear the far end.

**3. Once a move has been put off, a poor spell hours later is planned with no new scan.**
- *Input:* a technician arms `trunk` for 10 minutes. For the first 8, `market` is at 9 dB, and it
  logs `not moving yet`. It then recovers. Two hours later, new noise leaves it 5 dB on 5200 and no
  signal on 5220. 5240 and 5260 give it 25 dB throughout.
- *Right:* `market` is scanned and goes to 5240, as it does within 10 minutes if no move was put off.
- *Seen:* no scan, and `market 5200/20 > 5220/20 at 5 dB: reversed`, which cuts off two villages until
  the reversal. It reaches 5240 after 23 minutes. With seven hours in place of two, there's again no
  scan, the log says `no quieter channel can be had` though two are free, and it takes 21 minutes.

**4. A neighbor that was set by hand to an unlisted channel isn't shifted for up to six hours.**
- *Input:* `trunk` may use only 5180 and 5200, and `market` starts on 5220. After 5 minutes a
  technician sets `market` to 5205. After 5 more, `trunk` falls to 5 dB.
- *Right:* `market` is shifted and `trunk` takes 5200. SPEC.md says that a neighbor is shifted if
  necessary, and NOTES.md that a channel set by hand is taken as it is. If the technician picks 5200,
  that takes 6 minutes.
- *Seen:* `trunk` stays at 5 dB for 366 minutes, and logs `no quieter channel can be had` at each
  try, though `market` has three free channels at 30 dB all along.

### For the owner to decide

Each of these was seen. All but the last follow the ticket or NOTES.md.

- **Should a link stay on a closed channel in these cases?** `5190-5210` is closed, and `market` was
  still on 5200 after six hours. In all but the first, `status` has nothing to say of it.
  - `clinic`'s near radio has been dead since the start. Closing a range always takes a restart,
    which forgets that radio's channel.
  - `market`'s scans keep failing. The log then never says that its channel is closed.
  - Its only other channel failed one test, and is avoided for `avoid_seconds` though it's good again.
  - Its only other channel is held by neighbors that could be shifted.
  - `trunk` is on a closed channel too, and takes 5220, `market`'s only way off, though 5240 is as good.
- **May a rescue keep using a closed channel** (the open question in NOTES.md)? With a far radio that
  died in a move, and that channel closed at the restart, the near end was tuned there at every try.
  Stopping cleanly first, as README.md advises, can't be done while that radio is dead.
- **Should the keeper notice that its data folder was replaced?** If the folder is removed and made
  again while it runs, a second keeper starts on it, and both look after the same radios.

## 2027-01-08, at 777c813

A second review of the same code. Five more bugs, and again no panic, lost record, overlap, or move
to a closed channel. The four above are still open.

**Tried on the built program,** with pretend radios: ends that hear different signals, links that are
slow to come back, refused orders, extra fields in answers, extreme policies, empty and repeated
`frequencies`, swapped URLs, a keeper frozen between its confirmations, a terminal closed in a move,
`reversal_seconds` shortened with a move open, and 1,000 links with 1,024 open files and four stops.

**Tried on the simulated radios,** in tests that aren't committed: changes between a plan and its
shift, a mast that comes and goes, a power cut in a move, three debts on one chain, and a working week.

### Bugs, worst first

The chain and the policy are those of the first review, and the numbers go on from it. The built
program showed all five, with shorter timers for 6 to 9. The times in 6, 8 and 9 are simulated.

**5. If a link is slow to come back, one failed test cuts off its villages until the keeper is killed.**
- *Input:* `trunk` is down for 65 s after either end changes channel, as for a radar check. That fits
  a test: a move to a good channel is kept. `trunk` is at a usable 13 dB. 5220 scans quiet, but gives
  5 dB. A call to a radio that can't be reached fails at once, as in demo/radios.py.
- *Right:* both ends reverse, the link is back 65 s later, and the history says `reversed`. Rule 5
  says that no mast stays stranded by a move.
- *Seen,* in real time: `looking for the far end on 5220/20`, six times over. Every village was cut
  off for 1,146 of the 1,201 seconds after the move began, and it was still `not settled`. The link
  came back 35 s after the keeper was killed. Unlike in bug 1, no radio is faulty.
- On the simulated radios, whose calls time out, 45 to 80 s costs one needless rescue for each failed
  move. With 90 s, the link was down for 14,080 of 14,400 seconds.

**6. A poor link waits without end for a shift that's held up, though another would do.**
- *Input:* `school` on 5220 and `farm` on 5240 also leave from `trunk`'s far mast. `school` may use
  5220, 5200 or 5240, listed in that order. A technician arms `clinic`'s far radio, which loses its
  power a minute later. Then `school` falls to 5 dB.
- *Right:* `farm` is shifted and `school` takes 5240, as happens in 6 minutes if 5240 is listed before
  5200. NOTES.md has such a radio hold up its own chain's moves, and neither link is on that chain.
- *Seen:* after eight hours `school` is still at 5 dB, and nothing has moved. The log says `link market:
  not moving yet, since link clinic is in the middle of a change` 633 times, and never that it's
  `school` that waits.

**7. If a link's ends hear different signals, good channels are never tried.**
- *Input:* `trunk`'s near end hears a signal of -57 dBm, and noise of -74 on every channel. Its far end
  hears -60, and noise of -69 on 5180 and -90 elsewhere. So on 5180 they report 17 and 9 dB.
- *Right:* `trunk` goes to 5220, where the end that's poor is 21 dB quieter. Set there by hand, it's
  `good on 5220/20, 17 dB`, a gain of 8. The radios' answers are enough to work that out.
- *Seen:* `stays poor, and no quieter channel can be had` at every try, and no move.
- It keeps a link on a closed channel too. Close `5170-5190`. The near end hears -55, the far end -63,
  and all noise is -90 except for -75 at the near end off 5180. 5220 gives 20 dB, but `trunk` stays,
  and the log says `no other good channel can be had`.

**8. A neighbor's shift goes by noise that's up to six hours old.** This is akin to bug 4, but needs no
technician.
- *Input:* `trunk` may use only 5180 and 5200. For the keeper's first 5 minutes, 5220, 5240 and 5260
  give `market` 9 dB. After 5 more, `trunk` falls to 5 dB.
- *Right:* `market` is shifted and `trunk` takes 5200, as in 6 minutes without that early noise.
- *Seen:* `trunk` stays at 5 dB for 366 minutes, and logs `no quieter channel can be had` 24 times.
- The other way round, 5220 and 5240 come to give `market` no signal an hour after the start, and
  `trunk` falls an hour later. The healthy `market` is shifted to each in turn, which cuts off two
  villages for two minutes each time. `trunk` gets its channel after 40 minutes.

**9. A neighbor is shifted for a link that has already recovered.**
- *Input:* `trunk` may use only 5180 and 5200, and `clinic`'s far radio has been dark since the start.
  After 5 minutes `trunk` falls to 9 dB, and after 6 more it's at 30 dB again.
- *Right:* nothing moves. SPEC.md shifts a neighbor "if necessary", and `trunk`'s own move is dropped.
- *Seen:* two minutes after `link trunk: good`, `market` begins to move. The history has only
  `market 5200/20 > 5220/20 to make room for trunk: kept`. It's the same if a technician has cured
  `trunk` meanwhile, and with no dark mast if `trunk` recovers during a scan of 40 s at each end.

### For the owner to decide

Each of these was seen. They follow README.md or NOTES.md, or lie outside what those assume.

- **Should an owed move go back to a channel that was poor the day before?** With `clinic` busy
  `mon-fri 08:00-17:00`, 5180 and 5220 give `trunk` 9 dB from 08:00 to 16:00. It swapped between those
  two on five evenings and was poor on all five days, though 5240 and 5260 were always good.
- **Should an owed move shift a neighbor?** With those hours, `trunk` is at 5 dB by day and its only
  other channel is `market`'s. Nothing moved in three days, and its scans were repeated all day.
- **Should a channel that the far radio refuses be avoided?** If it answers 409 to a tune to 5220,
  `trunk` tries 5220 28 times in eight hours, and never 5240. If the near one does, the next try works.
- **Should a channel be avoided if its test failed for an outage nearer home?** `trunk` lost every call
  for 100 s of `market`'s test. `market` had no third channel, and stayed at 5 dB for six hours.
- **Is one wait enough for a mast that has only just gone dark?** A technician arms `clinic`'s far end
  for 15 minutes and retunes it, between two polls. `trunk` was retuned 4 minutes into that change.
