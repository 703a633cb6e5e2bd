# Reviews

## 2027-01-07, at f5f2a40
One bug was found, and it's about speed. No wrong report, lost recording or panic was found.

### What was tried
- 30,000 random scenarios with cuts, allows, drops, clearings and withdrawals, against a model
  written for this review. Every report matched it word for word, and each diary had the right
  number of completions. A third ended with everyone meeting repeatedly, and then no recording with
  a chain that its carriers had heard of was left on the way.
- Names in other scripts, with joiners, odd spaces and control characters, and names that are
  keywords. Empty, doubled, non-UTF-8 and Windows files, the largest day and number of pieces, a
  folder, a full disk, and the report piped back in.
- The README's five timings, which all hold. Also ten invented years, a chain of 1,000 laptops, one
  courier for 1,000, and piles of blocked recordings and open withdrawals.
- Two deliberate slips in a scratch copy: counting a recording's first piece as all of it, and
  making up a withdrawal that nobody asked for. All 223 claims were still proved. The committed
  program does neither, but README.md should list both jobs as only tested.

### Bug: 200 laptops that mix freely take seven minutes
The input is 200 laptops, 2,000 recordings and 20,000 visits, with no withdrawal or drop. Any laptop
may meet any other, and each has about 200 meetings, which is four a week for a year.

    sh -c '. test/shapes.sh; scenario 200 2000 20000 often none' > tmp/mixed.txt
    time tmp/main run tmp/mixed.txt

- **Right:** the report in well under a minute. The build from before clearing (2eb343c) prints the
  same report in 26 s. An invented year with as many laptops and recordings takes 23 s, clearings
  included. The ticket allowed "some time and memory", and the README warns of this shape, but its
  example takes 5 s.
- **Seen:** the right report, after 414 s and 5.3 GB, with nothing printed meanwhile. A similar
  scenario of 100 laptops, 1,000 recordings and 36,500 visits went from 7 s to 64 s.

### For the owner to decide
Each of these was tried. All but the last follow from rules in NOTES.md, but could hurt a user.
1. **A stuck recording can read "On the way" for ever.** Ben gives the archive 1 of 2 pieces, and is
   then dropped. He was the only chain, but the row stays under On the way, with no "could go via",
   though allowing Cai would finish it. A speaker isn't told that she has to act.
2. **So can one whose allow went nowhere.** `allow vault for song at cai`, where Cai meets nobody,
   moves the song from Blocked to On the way. Ana keeps meeting the archive and never sends it.
   Nothing in the report shows an allow, or that it hasn't been heard. One meeting years ago, even
   if it was cut at once, also keeps a recording out of Blocked.
3. **A dropped carrier can be given its first copy after the drop.** Drop Ben at Cai on day 1, and
   Ana, who hasn't heard, hands him the song on day 2. A dropped carrier can also still deliver it.
   The report does list him as unaccounted for.
4. **A laptop that never got a piece can hold up a withdrawal for good.** Ben's only piece is lost,
   he hears of the delivery, and is never seen again. With nothing to clear, he wrote no receipt, so
   a later withdrawal waits for him. Had the piece arrived, it would complete.
5. **The report doesn't show who still holds a delivered recording.** A carrier that never hears of
   the delivery keeps a whole copy, and isn't named anywhere unless there's a withdrawal or a drop.
6. **Two requests can wait for each other with nothing listed.** Withdraw at both Ana and Ben, who
   then don't meet. Both rows are open, beside "Copies unaccounted for: none".
7. **A link that always loses its first ack starves the queue.** The sender repeats one piece of a
   longer recording at every visit, and never starts those behind it.
8. **A large blocked backlog slows every visit.** With 100,000 blocked recordings, 10,000 visits in
   which nothing changes take 144 s. It isn't counted as a bug, since a real collection is unlikely
   to stay blocked on that scale. The speed tests try such a backlog with only 100 visits.

## 2027-01-07, a second review, at 31ad3df
No new bug was found. The code hasn't changed since the review above, so its bug and its eight
points still stand. This one looked elsewhere.

### What was tried
- 10,000 random scenarios, checked without a model. Each diary was read line by line against the
  spec's three rules and the rules on clearing, and the report's deliveries, routes and unaccounted
  copies against the diary. Some recordings were made on the archive itself.
- Each of those again with one thing changed: the laptops declared in another order with an idle one
  added, every request made twice, the story stopped early, and a long run of visits that carry just
  one piece. No outcome changed that shouldn't have.
- Following "could go via" 2,323 times. It worked in all but two, which are point 12 below. Twelve
  Blocked recordings arrived with no new allow, each by way of a dropped carrier, as in point 3.
- The example cut short at every byte, and with 10,000 random edits. Each gave a report or exit 1.
- Links, a loop of links, a named pipe, odd file names, closed input and output, a file replaced
  during a run, input that pauses for five minutes, and a slow reader of an 11 MB diary.
- `invent` with the smallest sizes, the largest and smallest seeds, and too many laptops.
- Ten million pieces, 2,000 withdrawals that wait for a lost laptop through 20,000 visits,
  withdrawals asked at 29 laptops each, 10,000 visits cut during the news, and 60 laptops that all
  meet each other. None took over 4 s.

### For the owner to decide
Each of these was tried. They're numbered on from the list above.

9. **Anyone at any laptop can get or destroy a recording.** The song lists only Ana and the archive.
   After `allow ben for song at ben`, Ana hands it to Ben, who has met the archive, and the report
   doesn't show the allow. `withdraw song at ben` deletes both her copy and the archive's, though he
   was never listed. NOTES.md assumes that it's always the speaker who asks.
10. **On a short link, the device named second may never get a turn.** Ana makes a two-piece
    recording each day, and each day has `visit ana ben cut piece 2` and `visit ana vault`. Ben met
    the archive once, before he recorded his tale. After a year all 365 of hers are delivered, and
    no piece of his has left. With `visit ben ana`, it arrives on day 1. Every visit gets the news,
    a piece and its ack through, so rule 4 in NOTES.md holds only once the first device runs out of
    things to send.
11. **A carrier sends a piece of each recording back to the device that it came from,** if that one
    has its own chain. Ana gives Ben 100 recordings, and then he records a tale. If their visits now
    carry one piece each, the first 100 go on pieces that Ana already has, and the tale leaves on
    the 101st.
12. **"Could go via" can rest on an allow that nobody has heard.** The song lists only Ana, and
    `allow vault for song at cai` never leaves Cai. The row says "could go via ben". Allowing Ben at
    Ana only moves it to On the way, where it stays although the chain meets. See point 2.
13. **News of who has met whom is costly even with no recordings.** Laptops that mix freely, with
    about 200 meetings each, take 8 s and 180 MB for 200 laptops, 23 s and 550 MB for 300, and 74 s
    and 1.7 GB for 500 (`scenario 500 0 50000 often none`, from test/shapes.sh). The README's
    account of memory leaves meetings out. It isn't counted as a bug, since so many laptops are
    unlikely to mix freely.
