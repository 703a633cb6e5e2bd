# Notes

## Open questions about the spec
None.

## Rules that must always hold
1. My recording, or any piece of it, only ever reaches devices that I had listed or allowed by then.
2. A device that knows I've withdrawn my recording has deleted it, never passes it on and never
   takes it back, whatever I allow.
3. I'm told that my withdrawal is complete only when every device that may have a copy has
   confirmed, even one that I allowed later or dropped, or whose transfer was never acknowledged.
   From then on no device has any of it.
4. If a chain of carriers that I permit keeps meeting, and they've heard whom I've allowed, my
   recording reaches the archive, however much the other devices have to send. If the devices keep
   meeting, my withdrawals and drops complete. That takes visits that get the news, a piece and its
   ack through.
5. The report hides nothing: every recording is in it, and so is every device that may have a copy
   that I've withdrawn or dropped it from, and whose receipt hasn't arrived, even if it has no copy
   now.
6. If my recording is neither delivered nor withdrawn, I'm told that it's blocked exactly when its
   final list lacks the archive or leaves it no chain, even if the archive has part of it.
7. A device that knows I've dropped a carrier never sends it that recording. Once the drop is
   complete, that carrier has none of it, and never will again.
8. Nobody clears my recording before the archive has received all of it, and my first device and the
   archive never clear it. Any other device that knows the archive has it holds none of it, and
   never takes it again.

## Other rules that a user would notice
### Devices and visits
- Devices are honest, never lose what they've stored, and sign nothing. A lost laptop is one that
  makes no more visits. Whatever waits for it stays open, with no timeout or override.
- Any device carries news of any recording. News identifies it by its first device and a number, and
  never has the recording or its original list.
- One meeting counts as a link for good, and both devices know of it, even if the visit's first
  message was lost or it came before the recording.
- A cut that the visit never reaches does nothing, and isn't counted.

### Passing a recording on
- A device hands a copy to every listed peer with a chain that doesn't come back through itself, and
  not only to the one with the shortest. It keeps its own copy. The first device stops passing a
  recording on when it hears that the archive has it.
- For the rule against sending back, a piece has arrived even if it was a repeat or its ack was
  lost. A lost piece doesn't count.
- Only a whole copy is passed on. A cut transfer resumes at the next visit, and any carrier can
  finish it. Part of a recording counts as a copy for a withdrawal or a drop.
- A piece counts as acknowledged once its ack has reached its sender. If every ack is lost, the
  sender repeats the same piece, and its other recordings wait behind it.

### Requests
- A withdrawal is final, and applies to the archive too.
- A drop beats an allow, in whichever order they're heard. Copies that the dropped carrier passed on
  stay. Allowing a listed device is harmless.
- A carrier carries on until it hears of a withdrawal or of its drop, and may even deliver the
  recording. A withdrawn one is then shown as delivered and withdrawn.
- Every device confirms every withdrawal, and its own drop, even if it was never listed or never had
  a copy. A delivery gets no receipt from a device with no copy, even one whose only piece was lost.
  A receipt goes out with its writer's next news.

### The report
- If a speaker asks at several devices, a copy is accounted for once its receipt has reached any of
  them. So all of her requests may be open with no copy unaccounted for.
- If a recording is withdrawn and a possible holder is dropped too, that holder is unaccounted for
  until each has its receipt. So it can be listed beside a complete withdrawal, though only once.
- A carrier that has cleared and is still unaccounted for reads "has no copy, and its receipt is on
  the way", whether or not it has heard of the request.
- An unheard allow is listed even if its recording is blocked, or has another chain. It's left out
  once the recording is withdrawn or the carrier dropped at any device, heard or not.
- "Could go via" has its devices in the order declared, as in "ben or cai or dev".

### A scenario's text
- Names are compared exactly, so case matters. An unknown name is a mistake.
- A line ends with LF or CR LF. Any other line break within a line is a mistake, even in a comment.
