# Notes

## Rules that must always hold
1. The text that I see for a day has every amendment that had taken effect by then and wasn't set
   aside, and none that took effect later.
2. Amendments apply in the order they take effect, whenever they were passed and however the files
   are arranged. Those that share a day go by the day passed, and then by their number.
3. The program never guesses. An amendment whose target is missing or ambiguous is set aside whole,
   and changes nothing. Half an amendment is a text that nobody passed.
4. If an amendment was set aside, I'm told so on the page that I'm reading. It's flagged on every
   provision that it names, even one that arrives later. With `h` on, the arrows still reach a warning
   of every such amendment.
5. A reference is flagged unless it leads to exactly one provision, the one it was written for.
   (README.md's known limits say when the program can mistake which that was.) Quoting a citation and
   leaving it as it was never clears its flag. One that's left as it was is flagged when its provision
   gets another number, by a renumbering or a restatement. A citation is never taken as correcting a
   renumbering that was passed after it.
6. A comparison hides nothing: it has all of the earlier wording and all of the later.
7. The program never changes my files.
8. If a number is given out twice, both provisions are shown and flagged, and the number is
   ambiguous.
9. A number that changes hands between an amendment's passing and its taking effect is ambiguous. A
   citation of it that the amendment ties afresh is flagged, and the amendment is set aside unless it
   quotes its target in words that tell the two provisions apart. So a number alone never takes it to
   a provision that was renumbered to that number between its dates. And a quote that fits both
   holders never settles it, even if they're twins, and it fitted them on different days between
   those dates.
10. Whether an amendment applies never depends on straight or curly apostrophes.
11. Where a provision is in doubt, its number alone never settles a target or a fresh citation.
12. A restatement that applies leaves in force the same numbers, headings and wording, in the same
    order, as `replace` would.
13. When a provision is restated just as it stands, the comparison shows no change, and no reference
    gains or loses a flag that day. The one exception is a citation that a later-passed act wrote, and
    whose number changed hands between the restatement's dates. That one is flagged.
14. A provision that's in force on the day shown is never hidden.
15. Pressing `h` never changes the day or the selection, and pressing it twice leaves the same rows
    and the same page.

## Other rules that a user would notice
### Files and words
- Lines may end in LF, CR LF or CR, and a page break at the start of one is ignored.
- A number starts with a digit, and has letters, digits, `.` and `-` in each label. There are no
  parts or chapters above sections.
- "twenty-five", "master's", "1,500.50", "1/2" and ".75" are single words. In wording, headings and
  quotes, the encoding of an accent or a space doesn't matter.

### Numbers that change hands
- A number changes hands when the number above it does, and even if it later comes back. So if a
  vacant 6 is inserted again, 6(3) has changed hands, though it's the first 6(3) ever.
- A number is followed back through its parent's renumbering, whichever amendment made that:
  - If an amendment renumbers a provision and then names or cites a subdivision by its new number, the
    subdivision's old number is the one that mustn't have changed hands. If the provision whose
    number it took over was named by a quote, the new number mustn't have either.
  - If a retroactive amendment swaps 2(a) and 2(b), and 2 has since become 7, then 7(a) has changed
    hands for the amendments that were passed before the swap was. So has 7(c), if it filled a vacant
    2(c).
- A subdivision that one instruction renumbers along with its parent has no number in between.
- An amendment can go on to use a number that it gave out itself. But if that makes twins, its
  quote still mustn't have fitted another holder. A renumbering or a move that keeps a number doesn't
  give it out, so if that's changing hands, later instructions still need their quotes.
- A number that only gains a twin between an amendment's dates hasn't changed hands. But if the twin
  came by a renumbering, and the amendment removes the other holder, the twin needs a quote (rule 9),
  and a citation of the number is flagged as if it had changed hands.
- A retroactive amendment is set aside by a renumbering between its dates, even one that's itself set
  aside. Its warning then says that the other would have changed the number, but was set aside.
- A number that a restatement leaves with its provision hasn't changed hands even if the number above
  it has. If two provisions have it, before or after, it has, so that a quote mustn't fit both.
- A number that a restatement is the first to use hasn't changed hands, unless the number above it
  has, or a paired subdivision is renumbered to it. So an amendment that's passed before a restatement
  inserts 2(2)(d), and takes effect after it, can name 2(2)(d). After `replace` it couldn't.
- To see whether words have turned up elsewhere, the target is looked at as its drafter saw it, whatever
  its number and heading were then, and as the amendment's earlier instructions would have left it.

### Doubts
- A subdivision that's added to a provision in doubt, or moved into it, is in doubt too, even for the
  amendment that puts it there. One that's moved out no longer shares the doubt.
- A subdivision's doubt ends when the provision that put it there is renumbered, even if its own
  number would have gone to another along with its parent's. It stays if the set-aside amendment gave
  out its number directly, by renumbering another to it, inserting it or writing it out.
- A renumbering or a move that keeps a provision's number neither raises a doubt nor ends one. Nor does
  a restatement end the doubt of a paired subdivision that keeps its label and its parent.
- An amendment that's set aside because of a doubt can raise doubts of its own.
- Each instruction meets the doubts, and its quote meets the provisions in force, as the earlier
  instructions of its amendment leave them.
- A warning gives a doubt as the reason ahead of missing words, and also if the target's quote fits some
  other provision, and not the one in doubt that has its number. It names the earliest amendment whose
  doubt the target leaves unsettled.
- A line of a set-aside restatement does raise a doubt if another line's `was` names that provision, or
  if an earlier instruction would have taken its number. The words are compared with those in force at
  the amendment's turn. A subdivision that raises no doubt still shares its parent's. A quote is tried
  on each line that does raise one as on another provision, even if it has `was` or would have paired.

### Where a set-aside amendment is flagged
- It concerns the provisions that it names. If any of its targets was missing or changed hands, it also
  concerns those that used to have those numbers, and a missing one's parent.
- The provision that its drafter meant is flagged from the amendment's effective date, whatever its
  number was then. That goes for a target that changed hands, and for the provision that had words
  which have turned up elsewhere, even if it has since been moved out of the target.
- If a retroactive amendment's number is given out before the day of passing, its later holders are
  flagged as late targets. One that only gets the number because an amendment in between is set aside
  may be flagged just from that day.
- A late target is flagged even if it had the number only between two instructions of one amendment.
  So is a subdivision that it gains afterward, and one that's moved out keeps the flag. The provision
  that an `insert` or a move goes beside or under counts as a target.
- A later holder has the missing words "when it gets the number" if they're there just after that
  instruction, or as that whole amendment leaves it. Missing words count even if the warning gives
  another reason for setting the amendment aside.

### Citations
- A citation counts as left as it was, and so isn't a correction, if the old and new words have
  equally many and it keeps its place among them. It also does if both it and the one that it would
  correct are still there, uncorrected and in the same order.
- A correction has to follow from the old number by just the renumberings that were passed in time.
  There is none of a number that the amendment leaves with two provisions. A citation that a
  later-passed act wrote can't be corrected at all, if such an act had by then inserted or renumbered
  its provision.
- A citation keeps a later-passed act's tie if its own amendment writes that number out. If a
  restatement of 2 has a line for 2(b) and cites [2(b)], the drafter meant that line, whatever became of
  the number in between. The citation is still flagged if it's tied to another.
- A citation of an unused number stays flagged if the number above it changed hands between the
  amendment's two dates, or if the amendment leaves that number in doubt.
- A retroactive amendment can cite a provision that's still to come. The reference passes only if
  that's the first provision to have the number, and it still had it on the day of passing.

### Restatements
- The closing run is ignored in a heading as well as in wording. A subdivision has "no words of its own"
  if nothing is then left of either. It goes by its first subdivision in force.
- Each `was` uses the numbers from just before the restatement. If it names a subdivision of the
  target's twin, the amendment is set aside. A subdivision that it has paired still counts as one of its
  list, for its words and its label.
- A paired subdivision's history says "renumbered", "retitled" or "reworded". If only what's under it is
  rearranged, it has no mark in a comparison, but it gets a `↳` entry: "moved out" if `was` takes a
  subdivision from it, and "restated" if its subdivisions change places and keep their numbers.

### The screen
- Before the statute's effective date there's no text. An amendment that takes effect earlier than
  the statute shows from the statute's first day.
- Until the day that a retroactive amendment was passed, the history says that it hadn't been.
- A repealed provision keeps its place, its heading and its history, but not its wording.
- The selection stays on a provision from day to day, whatever its number becomes.
- A provision that's still to come has no warnings on its page, unless `h` has hidden every other row.
  Then it has those that are on every page.
- `h` keeps the chosen reference, and how far the page is scrolled. A tree that's taller than the
  screen may scroll, with the selection still in sight, and a second `h` doesn't scroll it back.
- "repealed hidden" is beside the day, on the lists too. A long title is cut short to make room.
- A day that isn't later than the marked one is compared with the version before it.
- "Today" is the day that the program started.
