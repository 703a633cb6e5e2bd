# Reviews

## 2027-01-07, at f5f2a40
One bug was found, and it's about speed. No wrong report, lost recording or panic was found.

### What was tried
- 30,000 random scenarios with cuts, allows, drops, clearings and withdrawals, against a model
  written for this review. Every report matched it word for word, and each diary had the right
  number of completions. A third ended with everyone meeting repeatedly, and then no recording with
  a chain that its carriers had heard of was left on the way.
- Names in other scripts, with joiners, odd spaces and control characters, and names that are
  keywords. Empty, doubled, non-UTF-8 and Windows files, the largest day and number of pieces, a
  folder, a full disk, and the report piped back in.
- The README's five timings, which all hold. Also ten invented years, a chain of 1,000 laptops, one
  courier for 1,000, and piles of blocked recordings and open withdrawals.
- Two deliberate slips in a scratch copy: counting a recording's first piece as all of it, and
  making up a withdrawal that nobody asked for. All 223 claims were still proved. The committed
  program does neither, but README.md should list both jobs as only tested.

### Bug: 200 laptops that mix freely take seven minutes
The input is 200 laptops, 2,000 recordings and 20,000 visits, with no withdrawal or drop. Any laptop
may meet any other, and each has about 200 meetings, which is four a week for a year.

    sh -c '. test/shapes.sh; scenario 200 2000 20000 often none' > tmp/mixed.txt
    time tmp/main run tmp/mixed.txt

- **Right:** the report in well under a minute. The build from before clearing (2eb343c) prints the
  same report in 26 s. An invented year with as many laptops and recordings takes 23 s, clearings
  included. The ticket allowed "some time and memory", and the README warns of this shape, but its
  example takes 5 s.
- **Seen:** the right report, after 414 s and 5.3 GB, with nothing printed meanwhile. A similar
  scenario of 100 laptops, 1,000 recordings and 36,500 visits went from 7 s to 64 s.

### For the owner to decide
Each of these was tried. All but the last follow from rules in NOTES.md, but could hurt a user.
1. **A stuck recording can read "On the way" for ever.** Ben gives the archive 1 of 2 pieces, and is
   then dropped. He was the only chain, but the row stays under On the way, with no "could go via",
   though allowing Cai would finish it. A speaker isn't told that she has to act.
2. **So can one whose allow went nowhere.** `allow vault for song at cai`, where Cai meets nobody,
   moves the song from Blocked to On the way. Ana keeps meeting the archive and never sends it.
   Nothing in the report shows an allow, or that it hasn't been heard. One meeting years ago, even
   if it was cut at once, also keeps a recording out of Blocked.
3. **A dropped carrier can be given its first copy after the drop.** Drop Ben at Cai on day 1, and
   Ana, who hasn't heard, hands him the song on day 2. A dropped carrier can also still deliver it.
   The report does list him as unaccounted for.
4. **A laptop that never got a piece can hold up a withdrawal for good.** Ben's only piece is lost,
   he hears of the delivery, and is never seen again. With nothing to clear, he wrote no receipt, so
   a later withdrawal waits for him. Had the piece arrived, it would complete.
5. **The report doesn't show who still holds a delivered recording.** A carrier that never hears of
   the delivery keeps a whole copy, and isn't named anywhere unless there's a withdrawal or a drop.
6. **Two requests can wait for each other with nothing listed.** Withdraw at both Ana and Ben, who
   then don't meet. Both rows are open, beside "Copies unaccounted for: none".
7. **A link that always loses its first ack starves the queue.** The sender repeats one piece of a
   longer recording at every visit, and never starts those behind it.
8. **A large blocked backlog slows every visit.** With 100,000 blocked recordings, 10,000 visits in
   which nothing changes take 144 s. It isn't counted as a bug, since a real collection is unlikely
   to stay blocked on that scale. The speed tests try such a backlog with only 100 visits.
