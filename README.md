# Recordings With Trusted Carriers

`carriers` simulates offline laptops that carry language recordings to an archive, using only the
devices that each speaker permits. A speaker can allow or drop a carrier later. Carriers clear a
recording once they hear that it has arrived. A withdrawal follows every copy and gathers deletion
receipts. The command reports deliveries, blocked recordings and copies that are still unaccounted
for.

    stet build -o tmp/carriers
    tmp/carriers run examples/valley.txt
    tmp/carriers run examples/valley.txt --diary   # first tells what happened at each event
    tmp/carriers invent --seed 3 --laptops 8 --recordings 20 --days 30 | tmp/carriers run -

The example's report is:

    After day 7: 13 visits, 4 cut short.

    Delivered: 2
      lullaby  day 4  ana > ben > cai > vault
      gossip   day 4  ana > ben > cai > vault  (withdrawn)

    Blocked: 2
      ceremony     the archive isn't permitted     held by ana
      plant-names  no chain of permitted carriers  held by eli  could go via dev

    On the way: 1
      riddles  held by dev (1 of 2 pieces), eli

    Withdrawals: 2
      gossip  asked at ana on day 3  complete on day 7, confirmed by ana, ben, cai, vault
      lament  asked at ana on day 7  open, waiting for ben

    Copies unaccounted for: 2
      lament  ben  still has a whole copy
      lament  cai  still has 2 of 3 pieces

"Waiting for" follows the receipts from the recording's first device, and stops at each one that's
missing, so it may not name every holder. The last section is the simulation's own view, so it also
has Cai, whom Ana won't know of until Ben's receipt arrives.

"Could go via" names each device that would alone unblock a recording if it were allowed.

Blocked goes by the final list, so a recording can be on the way by an allow that its first device
hasn't heard of. If there's any such allow, a section after On the way lists each request in the
order asked, so that the speaker can ask again at that device:

    Allows not yet heard: 1
      song  vault allowed at cai on day 1  ana hasn't heard

It leaves out recordings that are delivered or withdrawn, and carriers that are on the original list
or have been dropped. Asking again at the same device adds no row, and keeps the first day.

If any carrier has been dropped, another section follows Withdrawals, with a row for each request:

    Dropped carriers: 2
      song  ben dropped at ana on day 2  complete on day 3
      song  ben dropped at cai on day 4  open, waiting for ben

The exit code is 0 after a report, 1 for a mistake in the scenario, 2 for a wrong option or a file
that can't be read, and 3 if output was lost. No size is capped, so one that doesn't fit in memory
ends the run with 102.

## Scenarios
Events happen in the order of their lines. A word that starts with `#` begins a comment.

| Line | Meaning |
|-|-|
| `archive NAME` | Names the archive. This comes first. |
| `laptops NAME...` | Adds laptops. |
| `day N` | Dates the lines that follow. It starts at 1, and can't go back. |
| `record NAME on DEVICE [pieces N] permit DEVICE...` | Makes a recording, of one piece unless you say. List everyone who may hold it, including that device and the archive. |
| `visit DEVICE DEVICE [cut news\|piece\|ack [N]]` | Two devices meet. `cut ack 2` loses the visit's second ack, and ends it there. N is 1 unless you say. |
| `withdraw RECORDING at DEVICE` | The speaker asks at that device. |
| `allow CARRIER for RECORDING at DEVICE` | Adds a laptop or the archive to the list, unless an earlier line dropped it. |
| `drop CARRIER from RECORDING at DEVICE` | Takes a permitted or allowed laptop off the list for good. It can't be the recording's first device. |

The program takes every request to be the speaker's own, and checks nobody's identity. So a
`withdraw`, `allow` or `drop` is obeyed at any device, even one that the recording doesn't list.

## How it works
A visit is three messages of news, and then pieces, each with its ack. The first device named sends
its news first. News says who has met whom, what has been delivered or withdrawn, who has been
allowed or dropped, and who has confirmed. Each device goes by the permitted list as it has heard
it: the original, plus allows, less drops. A device says how much of each other device's news it has
heard, by any route, and is only told the rest.

A pair takes turns on a short link. After a cut visit, the device whose piece was the last to be
acknowledged sends its pieces second at their next visit, however they're named. A cut visit with no
piece acknowledged leaves the turn as it was. At first, and after an uncut visit, the first device
named sends its pieces first.

A device hands a recording to a permitted peer if it has heard of a chain of permitted carriers from
that peer to the archive. It never sends one to its first device, or to a device from which a piece
of it has arrived. It notes the peer *before* it sends a piece. When it hears of a withdrawal, it
deletes its copy and writes a receipt that names everyone it sent to. The device that was asked
follows those names from the recording's first device, and declares the withdrawal complete when it
has a receipt from each.

A carrier that hears it's dropped deletes its copy and writes the same receipt, which serves for any
drop or withdrawal of that recording. A drop is complete when the device that was asked has it.

A carrier that hears the archive has the whole recording, by news or by the archive's last ack,
*clears* it. It deletes what it has and writes that receipt too, so a device that has the receipt
doesn't wait for that carrier, whenever the speaker asks. The archive and the first device keep
their copies, and a device that has none has nothing to clear.

Those rules are in src/device.stet, src/news.stet, src/changes.stet and src/chains.stet.
src/network.stet and src/visit.stet are the simulated network.

## What's proved, and what's only tested
These are proved for any number of devices that follow the rules, however their messages are lost,
repeated, delayed or reordered:
- No piece of a recording is held by, or sent to, a device that hadn't been listed or allowed by
  then.
- A device that has been told of a withdrawal never forgets it, holds none of that recording and
  sends none.
- A device that has been told of a drop never forgets it, and never sends that carrier the
  recording. Once any device has the carrier's receipt, the carrier has none of it, and never will.
- A device never sends a recording to its first device, or to one from which a piece of it has
  arrived.
- When a device has declared a withdrawal complete, it has a receipt from the recording's first
  device and from every device that a piece was ever sent to, acknowledged or not, including those
  allowed later or dropped. From then on, no device holds any of it.
- Nobody clears a recording before the archive has counted all of its pieces, and its first device
  and the archive never clear it. A device that clears has written its receipt.
- A device deletes a recording only by clearing it, or on hearing that it's withdrawn or that the
  device is dropped from it.
- A device that has been told of a delivery never forgets it, and holds none of that recording from
  then on, unless it's the archive or the first device. The archive's last ack tells it, just as
  news does.

Two things that keep a recording from being deleted by mistake are only tested: that a device counts
just the pieces that have reached it, and that nothing is withdrawn or dropped unless a speaker
asked.

A *possible holder* is a recording's first device, or one that a sender has noted as a recipient.
These are proved for every scenario, from its words to the rows of the report:
- **Permissions.** A recording's original list is exactly the devices named after `permit`, and only
  an `allow` line adds one. No other device holds any of it, or is ever sent any.
- **Withdrawals.** Each `withdraw` line reaches its device, and that request has a row. The row says
  "complete" exactly when that device has a receipt from every possible holder, and no device has
  any of the recording then. It gives the day of the event that completed it, and "confirmed by"
  names exactly the possible holders.
- **Drops.** Each `drop` line reaches its device, and that request has a row. The row says
  "complete" exactly when that device has the carrier's receipt, and the carrier has none of the
  recording then. It gives the day of the event that completed it.
- **Waiting.** An open withdrawal names every device that hasn't confirmed, among those that the
  receipts lead to from the first device. It names at least one, and only possible holders.
- **Copies unaccounted for.** Each possible holder of a withdrawn recording is listed until its
  receipt reaches a device that was asked for the withdrawal, even if it has no copy now. The same
  goes for a dropped possible holder and its drop. So no copy that a speaker asked to have deleted
  is left out. Nobody else is listed, not even a carrier that has yet to clear its copy.
- **Blocked.** A recording that's neither delivered nor withdrawn is under Blocked if its final list
  lacks the archive, or if no chain of listed carriers that have met leads from a whole copy to the
  archive. That holds even if the archive has part of it. Otherwise it's under On the way.
- **Could go via.** The devices that are found are exactly those that would alone make such a chain,
  except any dropped from the recording. Their order, and putting them in the row, are only tested.
- **Allows not yet heard.** An `allow` line's request is found whenever the recording is neither
  delivered nor withdrawn, its carrier isn't dropped, and the first device knows of that carrier
  neither from the original list nor from any allow. That no others are found, their order and days,
  and putting them in the rows, are only tested.

The proofs don't rule out a crash. These are also only tested:
- A recording arrives if a permitted chain keeps meeting, even on short links where the other device
  always has more to send. Whose turn it is. Receipts come back if the devices keep meeting, with
  visits that aren't cut.
- A sender notes nobody that it didn't send to. An `allow` line reaches its device, and devices
  choose their chains by the list as they've heard it. News of a delivery or a clearing is passed
  on, and a device with nothing to clear writes no receipt for a delivery.
- News leaves out only what its receiver has already heard.
- Splitting a scenario into lines and words, reading its `day` and `visit` lines and its numbers of
  pieces, accepting every valid scenario, refusing a mistaken `allow` or `drop`, and where a cut
  falls.
- Which recordings count as delivered, with their days and routes.
- The rest of each row: the reason for a block, "held by", "(withdrawn)", and what an unaccounted
  device has. Nobody is listed twice as unaccounted for.
- Putting the rows under their headings and printing them, the counts, and all of the diary.

src/model.tests is a plain version of the whole command that shares no code with it. The diary and
the report have to match it byte for byte, on the example, on random stories with and without
allows and drops, and on invented scenarios of up to 60 laptops. src/network.tests has the devices
act at once on a network that loses, repeats and reorders messages. test/large.sh checks a year of
100 laptops, test/changes.sh checks one with thousands of allows and drops, and the scripts named
test/time_limit_*.sh limit the time for large scenarios of other shapes.

Every device keeps every receipt, so memory grows with withdrawals times the square of the devices,
and with clearings times the devices. An invented year of 30 laptops and 300 recordings takes under
0.1 s and 14 MB. With 100 and 1,000 it takes 0.5 s and 500 MB, and with 200 and 2,000 it takes 4 s
and 2.9 GB. With 10 and 100,000 it takes 2 s and 750 MB. There are most clearings where any laptop
may meet any other: 200 such laptops with 2,000 recordings and 20,000 visits take 12 s and 4.2 GB.
Every device also keeps every allow and drop, and each drop adds at most one receipt.
