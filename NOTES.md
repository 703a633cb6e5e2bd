# Notes

## Open questions about the spec
- **May a laptop that can't hold a recording carry news of it?** Assumed yes, since a withdrawal
  then travels by the fastest way. News identifies a recording by its first laptop and a number, and
  says who was sent a copy. It never has the recording or its permitted list.
- **Who may withdraw a recording, and where?** Assumed that the speaker can ask at any device, and
  that devices are honest. Nothing is signed, so a receipt is only as good as the device's word.
- **What if a possible holder is lost for good?** The withdrawal stays open, and that device is
  reported as unaccounted for. There's no timeout and no override.
- **Are the archive and the first laptop permitted without being listed?** Assumed not. A recording
  that doesn't list the archive is blocked, and one that doesn't list its first laptop is refused.
- **Should a transfer get on if every ack is lost?** Assumed not. If each visit is `cut ack`, the
  sender repeats the same piece for ever, and its other recordings wait behind that one. So in rule
  4, "keeps meeting" means with visits that get the news, a piece and its ack through. The
  alternative is for a peer to say what it has at the start of a visit.
- **Should an open withdrawal name every holder that the device knows of?** Assumed not. It names
  those that the receipts lead to from the first device. So if Ben got Ana's recording and gave it
  to Cai, a withdrawal at Ben is "waiting for ana", and Cai is only under Copies unaccounted for.
  The alternative is to name everyone on any receipt that the device has, including its own.
- **Is a recording on the way if its carriers have stopped meeting?** Assumed yes. One meeting counts
  for good, even if it was cut at once or came before the recording was made. The alternative is
  to let a link lapse after some days, and call the recording blocked.
- **Must every device confirm every withdrawal?** Assumed yes, permitted or not, and all keep every
  receipt for good. That limits a scenario to a few hundred laptops (README.md has the figures).
  The alternative is to confirm only when named, which would make withdrawals take more visits.

## Rules that must always hold
1. My recording, or any piece of it, never reaches a device that I didn't permit.
2. A device that knows I've withdrawn my recording has deleted it, never passes it on and never
   takes it back.
3. I'm told that my withdrawal is complete only when every device that may have a copy has
   confirmed, even one whose transfer was never acknowledged. From then on no device has any of it.
4. If a chain of carriers that I permit keeps meeting, my recording reaches the archive. If the
   devices keep meeting, my withdrawal completes.
5. The report hides nothing: every recording is in it, and so is every device that may have a copy
   of a withdrawn recording and whose receipt hasn't arrived, even if it has no copy now.
6. I'm never told that my recording is blocked when the archive has part of it.

## Other rules that a user would notice
- A device that has met another once counts that link for good. It hands a copy to every permitted
  peer with a chain that doesn't come back through itself, and not only to the one with the shortest.
- A carrier keeps its copy after passing it on, until it's withdrawn. It stops passing it on when it
  hears that the archive has it.
- Only a whole copy is passed on. A cut transfer resumes at the next visit, and any carrier can
  finish it. Part of a recording counts as a copy for a withdrawal.
- A withdrawal is final, and applies to the archive too. A carrier that hasn't heard of it may still
  deliver the recording, which the report then shows as delivered and withdrawn.
- A speaker may ask at several devices, and each declares completion for itself. A copy is accounted
  for once its receipt has reached any of them, so all may be open with no copy unaccounted for.
  Asking again at the same device changes nothing.
- A recording is blocked if it doesn't permit the archive, or if no chain of its carriers has met in
  the whole scenario. If one has, but hasn't got it through yet, it's on the way.
- A delivery's route is the way that its last piece came.
- Two devices know that they've met even if the visit's first message is lost. A cut that the visit
  never reaches does nothing, and isn't counted.
- Devices never lose what they've stored. A lost laptop is one that makes no more visits.
- Names are compared exactly, so case matters. An unknown name is a mistake in the scenario.
- A line ends with LF or CR LF. Any other line break within a line is a mistake, even in a comment.
