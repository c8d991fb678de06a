# Reviews

## 2027-01-08, at 9926643

Four bugs, and no panic, lost record, overlap, or move to a closed channel.

**Tried on the built program,** with pretend radios: malformed, repeated and misplaced `closed_mhz`,
edges that touch, odd widths, URL spellings, `hours` at the week's end and in years 1 and 9999,
records from the build before, a record cut short, a data folder that's a link or is removed in use,
two keepers, a kill in a move, and `nohup`. `check` takes 3 s on 2,000 links with 10,000 ranges.

**Tried on the simulated radios,** in tests that aren't committed: the cases below, and 60 random
runs in which every link starts on a closed channel, each loses up to 24% of its calls, scans drop
links and the keeper is killed three times. Once the losses stopped, every link had left, with one
kept move each.

### Bugs, worst first

The chain is `trunk` on 5180, `market` on 5200 and `clinic` on 5180. Each is 20 MHz wide, and may use
5180, 5200, 5220, 5240 or 5260. Every channel gives 30 dB unless the case says otherwise, and the
policy is the default.

**1. Needless rescues cut off a working link, without end.**
- *Input:* `clinic` is busy `mon-fri 08:00-17:00`. On Friday at 07:45 `trunk` falls to a usable
  13 dB. Just as its move begins, its far radio stops answering calls, before it's armed. That radio
  still carries traffic, as when only its web server has hung.
- *Right:* `trunk` is left on 5180. The far end was never armed or told to tune, the near end
  reports `snr_db` 13 on 5180, and `market` and `clinic` answer through it. No mast is stranded.
- *Seen:* after `a reversal couldn't be armed`, the keeper logs `looking for the far end on 5220/20`
  and takes the near end there for two minutes, over and over. From 08:00 to 10:00, every village was
  cut off for 4,140 of 7,200 seconds, and it was still going on. The built program does the same, and
  a stop exits with 1. NOTES.md has the near end keep trying when an outcome is unknown, but here the
  keeper is itself the only cause of the outage.

**2. A move is kept though the link was down for most of its test.**
- *Input:* `5190-5210` is closed. 5240 and 5260 give `market` a steady 25 dB. 5220 scans quietest,
  but there the link is down for 50 s and then up at 30 dB for 15 s, in turn.
- *Right:* the move to 5220 is reversed, and the next try takes 5240. README.md says that such a move
  "is kept only if all its readings are good", and `status` calls a reading with no signal `down`.
- *Seen:* `market 5200/20 > 5220/20 off a closed channel: kept`. In the next 7.5 hours the log says
  `link market: down` 415 times, and the link is never moved again. The built program also keeps the
  move when the near end says, in three readings of four, that it doesn't hear the far end.

**3. Once a move has been put off, a poor spell hours later is planned with no new scan.**
- *Input:* a technician arms `trunk` for 10 minutes. For the first 8, `market` is at 9 dB, and it
  logs `not moving yet`. It then recovers. Two hours later, new noise leaves it 5 dB on 5200 and no
  signal on 5220. 5240 and 5260 give it 25 dB throughout.
- *Right:* `market` is scanned and goes to 5240, as it does within 10 minutes if no move was put off.
- *Seen:* no scan, and `market 5200/20 > 5220/20 at 5 dB: reversed`, which cuts off two villages until
  the reversal. It reaches 5240 after 23 minutes. With seven hours in place of two, there's again no
  scan, the log says `no quieter channel can be had` though two are free, and it takes 21 minutes.

**4. A neighbor that was set by hand to an unlisted channel isn't shifted for up to six hours.**
- *Input:* `trunk` may use only 5180 and 5200, and `market` starts on 5220. After 5 minutes a
  technician sets `market` to 5205. After 5 more, `trunk` falls to 5 dB.
- *Right:* `market` is shifted and `trunk` takes 5200. SPEC.md says that a neighbor is shifted if
  necessary, and NOTES.md that a channel set by hand is taken as it is. If the technician picks 5200,
  that takes 6 minutes.
- *Seen:* `trunk` stays at 5 dB for 366 minutes, and logs `no quieter channel can be had` at each
  try, though `market` has three free channels at 30 dB all along.

### For the owner to decide

Each of these was seen. All but the last follow the ticket or NOTES.md.

- **Should a link stay on a closed channel in these cases?** `5190-5210` is closed, and `market` was
  still on 5200 after six hours. In all but the first, `status` has nothing to say of it.
  - `clinic`'s near radio has been dead since the start. Closing a range always takes a restart,
    which forgets that radio's channel.
  - `market`'s scans keep failing. The log then never says that its channel is closed.
  - Its only other channel failed one test, and is avoided for `avoid_seconds` though it's good again.
  - Its only other channel is held by neighbors that could be shifted.
  - `trunk` is on a closed channel too, and takes 5220, `market`'s only way off, though 5240 is as good.
- **May a rescue keep using a closed channel** (the open question in NOTES.md)? With a far radio that
  died in a move, and that channel closed at the restart, the near end was tuned there at every try.
  Stopping cleanly first, as README.md advises, can't be done while that radio is dead.
- **Should the keeper notice that its data folder was replaced?** If the folder is removed and made
  again while it runs, a second keeper starts on it, and both look after the same radios.
