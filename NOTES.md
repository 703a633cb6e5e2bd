# Notes

## Open questions about the spec
None.

## Rules that must always hold
1. My recording, or any piece of it, only ever reaches devices that I had listed or allowed by then.
2. A device that knows I've withdrawn my recording has deleted it, never passes it on and never
   takes it back, whatever I allow.
3. I'm told that my withdrawal is complete only when every device that may have a copy has
   confirmed, even one that I allowed later or dropped, or whose transfer was never acknowledged.
   From then on no device has any of it.
4. If a chain of carriers that I permit keeps meeting, and they've heard whom I've allowed, my
   recording reaches the archive, however much the other devices have to send. If the devices keep
   meeting, my withdrawals and drops complete. That takes visits that get the news, a piece and its
   ack through.
5. The report hides nothing: every recording is in it, and so is every device that may have a copy
   that I've withdrawn or dropped it from, and whose receipt hasn't arrived, even if it has no copy
   now.
6. If my recording is neither delivered nor withdrawn, I'm told that it's blocked exactly when its
   final list lacks the archive or leaves it no chain, even if the archive has part of it.
7. A device that knows I've dropped a carrier never sends it that recording. Once the drop is
   complete, that carrier has none of it, and never will again.
8. Nobody clears my recording before the archive has received all of it, and my first device and the
   archive never clear it.
9. Any other device that knows the archive has my recording holds none of it, and never takes it
   again.

## Other rules that a user would notice
- Any device carries news of any recording. News identifies it by its first laptop and a number, and
  says who was sent a copy, allowed or dropped. It never has the recording or its original list.
- A speaker may ask at any device, and devices are honest. Nothing is signed.
- The archive and the first laptop aren't permitted without being listed. A recording that doesn't
  list its first laptop is refused.
- Each device goes by the list as it has heard it: the original, plus allows, less drops. A drop is
  final, and beats an allow in whichever order they're heard. Allowing a listed device is harmless.
- A carrier that hears it's dropped deletes what it has, and writes a receipt even if it never had a
  copy. Until then it carries on, and may even deliver the recording. Copies that it passed on stay.
- A carrier clears a recording as soon as it hears that the archive has all of it, by news or by the
  archive's last ack. It deletes what it has, whole or part, and writes a receipt, which goes out
  with its next news. The receipt still names everyone that it sent to, as rule 3 needs.
- A device that has none of a delivered recording has nothing to clear, and writes no receipt until
  it hears of a withdrawal or that it's dropped. That goes for one whose only piece was lost, too.
- A device writes one receipt for a recording, which serves for drops and withdrawals, earlier or
  later. A drop is complete once the device that was asked has that carrier's receipt.
- A dropped possible holder is unaccounted for until its receipt has reached a device that was asked
  to drop it. If the recording is withdrawn too, the receipt also has to reach a device that was
  asked for that, so it can be listed beside a complete withdrawal. Nobody is listed twice for one
  recording.
- A carrier that has cleared and is still unaccounted for reads "has no copy, and its receipt is on
  the way", whether or not it has heard of the request.
- It's a mistake to drop the archive, the first device or a device that no earlier line permitted or
  allowed, and to allow one that an earlier line dropped.
- Every device confirms every withdrawal, permitted or not, and all keep every receipt for good.
- If a device is lost for good, whatever waits for it stays open. There's no timeout or override.
- An open withdrawal names only the holders that the receipts lead to from the first device.
- One meeting counts as a link for good, even if it was cut at once or came before the recording.
- A device hands a copy to every permitted peer with a chain that doesn't come back through itself,
  and not only to the one with the shortest. The exceptions are the first device, and any peer from
  which a piece has arrived, even a repeat or one whose ack was lost. A lost piece doesn't count.
- A carrier keeps its copy after passing it on, until it hears of a withdrawal, that it's dropped or
  that the archive has it. The first device stops passing it on when it hears that the archive has
  it, and keeps its copy.
- Only a whole copy is passed on. A cut transfer resumes at the next visit, and any carrier can
  finish it. Part of a recording counts as a copy for a withdrawal or a drop.
- A piece counts as acknowledged, for whose turn it is, once its ack has reached its sender.
- If every ack is lost, the sender repeats the same piece, and its other recordings wait behind it.
- A withdrawal is final, and applies to the archive too. A carrier that hasn't heard of it may still
  deliver the recording, which the report then shows as delivered and withdrawn.
- A speaker may ask at several devices, and each declares completion for itself. A copy is accounted
  for once its receipt has reached any of them, so all may be open with no copy unaccounted for.
  Asking again at the same device changes nothing. All of that goes for a drop too.
- Blocked goes by the final list, with every change, heard or not. A recording is blocked if that
  list lacks the archive, or if no listed device with a whole copy has a chain to the archive.
  Otherwise it's on the way.
- An unheard allow is listed even if its recording is blocked, or has another chain. It's left out
  once the recording is withdrawn or the carrier dropped at any device, heard or not.
- "Could go via" names each device that would alone unblock a recording with no chain, in the order
  declared, except those dropped from it. It has "or" between each, as in "ben or cai or dev".
- A delivery's route is the way that its last piece came.
- Two devices know that they've met even if the visit's first message is lost. A cut that the visit
  never reaches does nothing, and isn't counted.
- Devices never lose what they've stored. A lost laptop is one that makes no more visits.
- Names are compared exactly, so case matters. An unknown name is a mistake in the scenario.
- A line ends with LF or CR LF. Any other line break within a line is a mistake, even in a comment.
