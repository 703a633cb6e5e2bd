# Recordings With Trusted Carriers

A speaker who contributes to a language archive may allow only certain people to hold a recording,
even on its way there. `carriers` simulates offline laptops that meet now and then, and carry each
recording to the archive using only the devices that its speaker permits. If she withdraws it, the
withdrawal follows every copy. You describe who records what and who meets whom, and the program
reports what was delivered, what is blocked, and which copies are still unaccounted for.

## A first run
This scenario is in examples/song.txt. Ana makes two recordings, and permits Ben to carry one and
Cai the other. Ben and Cai both visit the archive, which is called vault, but Ana only meets Ben.
Then she withdraws the song.

    archive vault
    laptops ana ben cai

    day 1
    visit ben vault
    visit cai vault
    record song on ana permit ana ben vault
    record tale on ana permit ana cai vault
    visit ana ben

    day 2
    visit ben vault

    day 3
    withdraw song at ana
    visit ana ben

Build the program, and run the scenario:

    stet build -o tmp/carriers
    tmp/carriers run examples/song.txt

It prints this report:

    After day 3: 5 visits, 0 cut short.

    Delivered: 1
      song  day 2  ana > ben > vault  (withdrawn)

    Blocked: 1
      tale  no chain of permitted carriers  held by ana  could go via ben

    On the way: none

    Withdrawals: 1
      song  asked at ana on day 3  open, waiting for vault

    Copies unaccounted for: 1
      song  vault  still has a whole copy

Ben delivered the song on day 2. He has heard of the withdrawal since, but the vault hasn't, so the
withdrawal is still open. The tale is blocked, since Ana has never met Cai. Allowing Ben to carry it
would give it a way.

**Nobody's identity is checked.** The program takes every request to be the speaker's own. So a
`withdraw`, `allow` or `drop` is obeyed at any device, even one that the recording doesn't list.

Add `--diary` to be told first what happened at each event. The command `invent` prints a made-up
scenario, and `run -` reads one from standard input:

    tmp/carriers run examples/valley.txt --diary
    tmp/carriers invent --seed 3 --laptops 8 --recordings 20 --days 30 | tmp/carriers run -

The exit code is 0 after a report, 1 for a mistake in the scenario, 2 for a wrong option or a file
that can't be read, and 3 if output was lost. No size is capped, so a scenario that doesn't fit in
memory ends the run with 102.

## The words used here
- A *device* is a laptop or the archive. A recording's *first device* is the one that it was made
  on, and a *carrier* is any other laptop that takes it toward the archive.
- A recording's *list* names the devices that may hold it. Its speaker can later *allow* another
  device, or *drop* a carrier. A *chain* is a series of listed devices in which each has met the
  next.
- A recording is sent in one or more *pieces*. The receiver answers each piece with an *ack*, which
  is an acknowledgment that says how many pieces it now has.
- A visit is *cut* if the link fails partway through. One message is lost, and the visit ends.
- A *possible holder* of a recording is its first device, or any device that a piece was sent to,
  even if that piece or its ack was lost.
- A *receipt* is a device's promise that it has no copy of a recording and will never take one. It
  names every device to which its writer sent a piece. A device *confirms* by writing one.
- *News* is what devices pass on to each other: who has met whom, what has been delivered or
  withdrawn, who has been allowed or dropped, and the receipts.

## Writing a scenario
Events happen in the order of their lines. A word that starts with `#` begins a comment.

| Line | Meaning |
|-|-|
| `archive NAME` | Names the archive. This comes first. |
| `laptops NAME...` | Adds laptops. |
| `day N` | Dates the lines that follow. It starts at 1, and can't go back. |
| `record NAME on DEVICE [pieces N] permit DEVICE...` | Makes a recording, of one piece unless you say. List everyone who may hold it. The list has to include that device, and the archive isn't permitted unless it's listed too. |
| `visit DEVICE DEVICE [cut news\|piece\|ack [N]]` | Two devices meet. `cut ack 2` loses the visit's second ack, and ends it there. N is 1 unless you say. |
| `withdraw RECORDING at DEVICE` | The speaker asks at that device for every copy to be deleted. |
| `allow CARRIER for RECORDING at DEVICE` | Adds a laptop or the archive to the list. It's a mistake to allow one that an earlier line dropped. |
| `drop CARRIER from RECORDING at DEVICE` | Takes a laptop off the list for good. It's a mistake to drop the archive, the first device, or a laptop that no earlier line permitted or allowed. |

## Reading the report
Two sections only appear when they have rows. To see them, add these lines to the end of song.txt:

    allow ben for tale at cai
    drop cai from tale at ana

The report is then:

    After day 3: 5 visits, 0 cut short.

    Delivered: 1
      song  day 2  ana > ben > vault  (withdrawn)

    Blocked: none

    On the way: 1
      tale  held by ana

    Allows not yet heard: 1
      tale  ben allowed at cai on day 3  ana hasn't heard

    Withdrawals: 1
      song  asked at ana on day 3  open, waiting for vault

    Dropped carriers: 1
      tale  cai dropped at ana on day 3  open, waiting for cai

    Copies unaccounted for: 1
      song  vault  still has a whole copy

- **Delivered** has each recording of which the archive has received every piece, with the day, and
  the route by which the last piece came.
- **Blocked** has a recording that's neither delivered nor withdrawn if its list lacks the archive,
  or if no chain leads from a whole copy to the archive, even if the archive has part of it. It goes
  by the final list, with every allow and drop, whether or not anyone has heard of them. Where
  there's no chain, "could go via" names each device that would alone make one if it were allowed,
  except any that has been dropped from the recording.
- **On the way** has the other recordings that are neither delivered nor withdrawn.
- **Allows not yet heard** has each allow that the recording's first device hasn't heard of, in the
  order asked, so that the speaker can ask again at that device. It leaves out recordings that are
  delivered or withdrawn, and carriers that are on the original list or have been dropped.
- **Withdrawals** has a row for each device where a withdrawal was asked for. It's complete once
  that device has a receipt from every possible holder. "Waiting for" follows the receipts from the
  first device, and stops at each one that's missing, so it may not name every holder.
- **Dropped carriers** has a row for each device where a drop was asked for. It's complete once that
  device has the carrier's receipt.
- **Copies unaccounted for** has each possible holder of a withdrawn recording, and each one that's
  dropped, until its receipt reaches a device that was asked for that withdrawal or drop. That's so
  even if it has no copy now. This is the simulation's own view, so it can name a holder that the
  device that was asked doesn't know of yet.

Asking for the same thing again at the same device adds no row, and keeps the first day.

## How the devices behave
**Visits.** A visit begins with three messages of news, the first from the device that's named
first. A device says how much of each other device's news it has heard, by any route, and is only
told the rest. Then each sends its pieces, and gets an ack for each.

**Turns.** A pair takes turns on a short link. After a cut visit, the device whose piece was the
last to be acknowledged sends its pieces second at their next visit, however they're named. A cut
visit with no piece acknowledged leaves the turn as it was. At first, and after an uncut visit, the
device that's named first sends its pieces first.

**Passing a recording on.** Each device goes by the list as it has heard it: the original, plus
allows, less drops. It hands a recording to a listed device if it has heard of a chain from that one
to the archive. It never sends a recording back to its first device, or to a device from which a
piece of it has arrived. It notes the receiver *before* it sends a piece.

**Withdrawals and drops.** A device that hears of a withdrawal, or hears that it's dropped, deletes
its copy and writes a receipt. The device that was asked for a withdrawal follows the names in the
receipts from the first device, and declares it complete when it has a receipt from each.

**Clearing.** A carrier *clears* a recording as soon as it hears that the archive has all of it, by
news or by the archive's last ack. It deletes what it has, whole or part, and writes a receipt. The
archive and the first device keep their copies, and a device that has none has nothing to clear.

A device writes only one receipt for a recording, which serves for any withdrawal or drop, earlier
or later. So a device that has a carrier's receipt never waits for that carrier.

NOTES.md has the finer rules.

## What's proved
The compiler proves these for any number of devices that follow the rules, however their messages
are lost, repeated, delayed or reordered. What they say of a scenario's lines and a report's rows
holds for every scenario. The proofs don't rule out a crash.

- **Permissions.** A recording's original list is exactly the devices named after `permit`, and only
  an `allow` line adds one. No piece of it is held by, or sent to, a device that hadn't been listed
  or allowed by then.
- **Sending back.** A device never sends a recording to its first device, or to one from which a
  piece of it has arrived.
- **Withdrawals.** A device that has been told of a withdrawal never forgets it, holds none of that
  recording and sends none. Each `withdraw` line reaches its device, and that request has a row. The
  row says "complete" exactly when that device has a receipt from every possible holder, including
  those that were allowed later or dropped. From then on, no device holds any of the recording. The
  row gives the day of the event that completed it, and "confirmed by" names exactly the possible
  holders.
- **Waiting.** An open withdrawal names every device that hasn't confirmed, among those that the
  receipts lead to from the first device. It names at least one, and only possible holders.
- **Drops.** A device that has been told of a drop never forgets it, and never sends that carrier
  the recording. Once any device has the carrier's receipt, the carrier has none of the recording,
  and never will. Each `drop` line reaches its device, and that request has a row. The row says
  "complete" exactly when that device has the carrier's receipt, and gives the day of the event that
  completed it.
- **Clearing.** Nobody clears a recording before the archive has counted all of its pieces, and its
  first device and the archive never clear it. Any other device that has been told of the delivery,
  by news or by the archive's last ack, holds none of it from then on. No device forgets a delivery,
  and one that clears has written its receipt.
- **Deleting.** A device deletes a recording only by clearing it, or on hearing that it's withdrawn
  or that the device is dropped from it.
- **Copies unaccounted for.** This section has exactly the possible holders that are described
  above. So no copy that a speaker asked to have deleted is left out, and nobody else is listed, not
  even a carrier that has yet to clear its copy.
- **Blocked.** A recording that's neither delivered nor withdrawn is under Blocked if its final list
  lacks the archive, or if no chain leads from a whole copy to the archive. Otherwise it's under On
  the way.
- **Could go via.** The devices that are found for it are exactly those that would alone make such a
  chain, except any that were dropped from the recording.
- **Allows not yet heard.** An `allow` line's request is found for this section whenever the
  recording is neither delivered nor withdrawn, its carrier isn't dropped, and the first device
  knows of that carrier neither from the original list nor from any allow.

## What's only tested
- **Not deleting by mistake.** A device counts just the pieces that have reached it, and nothing is
  withdrawn or dropped unless a speaker asked.
- **Getting there.** A recording arrives if a chain keeps meeting, even on short links where the
  other device always has more to send, and the pair takes turns as described. Receipts come back if
  the devices keep meeting, with visits that aren't cut.
- **What devices note and pass on.** A sender notes nobody that it didn't send to, and the proofs
  take its notes to say who the possible holders are. An `allow` line reaches its device, and
  devices choose their chains by the list as they've heard it. News of a delivery or a clearing is
  passed on, and news leaves out only what its receiver has already heard. A device with nothing to
  clear writes no receipt for a delivery.
- **Reading a scenario.** It's split rightly into lines and words, its `day` and `visit` lines and
  its numbers of pieces are read rightly, and each cut falls where it says. Every valid scenario is
  accepted, and a mistaken `allow` or `drop` is refused.
- **Deliveries.** The right recordings count as delivered, with the right days and routes.
- **The rest of each row.** That's the reason for a block, "held by", "(withdrawn)", and what an
  unaccounted device has. Nobody is listed twice as unaccounted for. What's found for "could go via"
  and for Allows not yet heard is put in its rows in the right order, each allow has the right day,
  and no other allow is found.
- **Printing.** The rows are printed under their headings, with the right counts. All of the diary
  is only tested.

To check all this yourself, run `stet prove`, and then `stet test --scripts`. **The scripts in test/
need over 4 GB of memory.** `stet test` alone leaves them out.

src/model.tests is a plain version of the whole command that shares no code with it. The diary and
the report have to match it byte for byte, on examples/valley.txt, on random stories with and
without allows and drops, and on invented scenarios of up to 60 laptops. src/network.tests has the
devices act at once on a network that loses, repeats and reorders messages. test/large.sh checks a
year of 100 laptops, and test/changes.sh checks one with thousands of allows and drops. The scripts
named test/time_limit_*.sh limit the time for large scenarios of other shapes.

## Time and memory
These are rough figures, from one machine.

| Scenario | Laptops | Recordings | Time | Memory |
|-|-|-|-|-|
| An invented year | 30 | 300 | under 0.1 s | 14 MB |
| An invented year | 100 | 1,000 | 1 s | 500 MB |
| An invented year | 200 | 2,000 | 7 s | 2.9 GB |
| An invented year | 10 | 100,000 | 2 s | 750 MB |
| 20,000 visits, where any laptop may meet any other | 200 | 2,000 | 13 s | 4.2 GB |

Every device keeps all of its news. So memory grows with the withdrawals times the square of the
devices. It also grows with the devices times the clearings, the allows, the drops and the pairs
that have met. There are most clearings where any laptop may meet any other.

## Where things are in src/
| Files | What they hold |
|-|-|
| device.stet, news.stet, changes.stet, chains.stet, recording.stet | The rules that each device follows. |
| network.stet, visit.stet | The simulated network, and one visit on it. |
| network/promises.stet, network/steps.stet | What's proved from the network's claims, and the steps toward it. |
| scenario.stet, invent.stet | Reading a scenario, and making one up. |
| simulation.stet, requests.stet | Playing a scenario, and dating its deliveries and requests. |
| findings.stet, report.stet, diary.stet, main.stet | Where things stand, how that's told, and the command. |
| rules/ | A file of tests for each rule that the report shows. Other tests are beside their code. |
