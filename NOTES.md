# Notes

## Open questions about the spec
- **May a laptop that can't hold a recording carry news of it?** Assumed yes, since a withdrawal
  then travels by the fastest way. News identifies a recording by its first laptop and a number, and
  says who was sent a copy. It never has the recording or its permitted list.
- **Who may withdraw a recording, and where?** Assumed that the speaker can ask at any device, and
  that devices are honest. Nothing is signed, so a receipt is only as good as the device's word.
- **What if a possible holder is lost for good?** The withdrawal stays open, and that device is
  reported as unaccounted for. There's no timeout and no override.
- **Are the archive and the first laptop permitted without being listed?** Assumed not. A recording
  that doesn't list the archive is blocked, and one that doesn't list its first laptop is refused.

## Rules that must always hold
1. My recording, or any piece of it, never reaches a device that I didn't permit.
2. A device that knows I've withdrawn my recording has deleted it, never passes it on and never
   takes it back.
3. I'm told that my withdrawal is complete only when every device that may have a copy has
   confirmed, even one whose transfer was never acknowledged. From then on no device has any of it.
4. If a chain of carriers that I permit keeps meeting, my recording reaches the archive. If the
   devices keep meeting, my withdrawal completes.
5. The report hides nothing: every recording is in it, and so is every copy of a withdrawn
   recording that's still out there.
