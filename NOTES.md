# Notes

## Open questions
- **Which radios are these?** SPEC.md names no make and no protocol. The keeper speaks a small HTTP
  protocol of its own, so real radios need an agent that speaks it, or another src/radio.stet.
- **Should a dark mast hold up the links that lead to it?** Nobody can ask a silent radio whether
  it's in the middle of a change. The keeper waits for as long as a reversal takes, and then goes
  ahead, so that one village's power cut doesn't leave all the others on a bad link.

## Rules that must always hold
1. A change becomes permanent only after both ends answer on the new channel.
2. Links on one mast are never assigned overlapping channels, even if a change is reversed.
3. No link is changed while a radio beyond it is in the middle of its own change.
4. No radio is retuned unless the reversals at both ends are armed, and the far end goes first.
5. No mast stays stranded by a move, whichever message is lost and whenever the keeper dies.
6. Every move is recorded once, and the record says truly whether it was kept.
