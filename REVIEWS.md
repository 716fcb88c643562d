# Reviews

## 2027-01-07, of commit 1a1abf1
I read the code and drove the built program on a pseudo-terminal. I tried delayed and retroactive
amendments against renumberings, twins and restatements; replacements beside signs; `h` with
comparisons; control characters and wide text; years 0 and 9999; screens down to 1 by 1; and files
that were linked, cut short, named twice, not UTF-8 or replaced while open. 15,630 generated statutes,
with 150 random keys each, gave no panic and no hang.

Below, "No. 11" is added to the sample, passed 2011-01-01 and effective 2014-01-01.

### Bugs, worst first
1. **An amendment lands on a provision that only got the number after it was passed,** if the number
   was vacant on the day of passing.
   - Input: No. 11 has `repeal 6`. The last section 6, "Ferries", was repealed in 2009. No. 5 wasn't
     passed until 2012, and gave the number to "Pilots" in 2013.
   - Right: it's set aside. Its drafter can't have meant Pilots, which was then 7. SPEC.md rules out a
     guess, and rule 10 a number that changes hands between the two dates. It is set aside if it's
     passed on 2009-01-01, or takes effect on 2012-01-01.
   - Seen: on 2014-01-01 Pilots is "repealed by No. 11". Nothing is set aside, and there's no warning.
   - Citations too: if No. 11 inserts 4(2)(d), "a ferry under section [6].", that leads to Pilots with
     no flag, right below the flagged [6] in 4(2)(c). The same goes for a number that had never been
     used, and when it's the renumbering that's retroactive.
2. **Taking out a word beside a straight quotation mark leaves a stray space, which sets a later
   amendment aside.**
   - Input: section 1 is `The "old harbor" means the port.` One amendment has
     `in 1 replace "old" with ""`, and a later one has
     `in 1 replace """harbor"" means" with """harbor"" includes"`.
   - Right: `The "harbor" includes the port.`, as it is if the statute has curly marks. README.md says
     that the shapes match each other, and never decide what an instruction changes.
   - Seen: `The " harbor" means the port.`, and the second is set aside for missing words.
3. **New words that open with a bracket or a quotation mark run into the word before.**
   - Input: `replace "," with "(other than steam tugs),"` on "tugs, ferries and barges".
   - Right: "tugs (other than steam tugs), ferries". NOTES.md says that new words never run into their
     neighbors.
   - Seen: "tugs(other than steam tugs), ferries". Likewise "dues“in full”." from replacing a period.
4. **Two overlapping renumberings take over a minute to open.**
   - Input: 1,000 sections, each headed "Heading s", with nine subdivisions. No. 1 (passed and
     effective in 2003) renumbers each s as s+1. No. 2 (passed 2002, effective 2005) renumbers each
     `s+1 "Heading s"` as s+2 on one line, and then has one `in s+2 "Heading s" replace` for each.
   - Right: seconds. README.md gives 2 s for as many provisions with 2,000 amendments.
   - Seen: 65 s before anything is drawn. One retroactive act of 1,000 quoted rewordings, reaching back
     over No. 1 alone, takes 16 s, where README.md says that one adds 1 to 5 s.
5. **A subdivision that's still to come is drawn under the wrong section.**
   - Input: the sample on 2010-01-01, `g` to 5A(1), then `d` to 2005-01-01.
   - Right: a row for 5A too. README.md says that those above the selected provision have their rows.
   - Seen: "(1) [not yet]" directly under "5 Speed and wash", so it reads as 5(1). The page is right.

### For the owner to decide
I saw each of these. They're deliberate or already described, but could hurt a clerk.
- **A change of citation can pass for a correction of a renumbering that hadn't been passed.** No. 11
  has `in 4(3) replace "[9]" with "[8]"`, and in 2011 section 8 is "Wrecks". From 2014 the citation
  leads to "Detention of vessels", with no flag. That follows the rule on corrections, but SPEC.md
  wants a flag when renumbering leaves a reference at a different provision. This one matters most.
- **The known fault is wider than README.md's account of it.** No new twin is needed. Two sections 1
  open with "Tugs" and "Ferries". Between the dates of `repeal 1 "Tugs"`, they're reworded to "Barges"
  and "Tugs". The second is repealed, with no warning.
- **A restatement can lose a flag.** If 1(a) has a flagged citation, and a restatement changes one
  other word in it and adds 1(b), the flag goes. If it swaps 1(a) and 1(b) and rewords both, references
  to them pass, though they lead to the other one. Both need `was`, and nothing says so on the screen.
- **A quote can settle a doubt wrongly.** A set-aside amendment would have swapped 2, "Speed", with 3,
  and retitled the new 2 "Speed". A later `repeal 2 "Speed"` repeals the old 2.
- **One stray space turns an instruction into law.** ` repeal 2` below an insertion's wording gives
  "No oil. repeal 2", and section 2 stays in force.
- **A line that ends in a hyphen splits the word.** It shows as "twenty- five", so an amendment of
  "twenty-five" is applied though the section has it twice. And "500" is replaced inside "10 500",
  even if that has a no-break space.
- **Files are skipped in silence.** With the amendments in a subfolder, or named `.text`, the statute
  shows as never amended. A link to a file outside the folder stops the program instead, with advice
  about package.stet that's no use to a clerk.
- **A move that keeps its number** reorders the text, yet `n` says "The text hasn't changed".
- **With `h` on,** a set-aside amendment that concerns only a repealed section shows just in the count
  at the top, and in the list. NOTES.md asks about this.
- **README.md's times look low.** test/large.py opened in 2.7 s here, and in 23 s at 25,000
  provisions, where README.md gives 2 s and 7 s, and up to 3 s more for doubts.

## 2027-01-07, a second look, at commit d5cd626
The code is the same, so the five bugs above still stand. I looked elsewhere, in the built program:
citations in delayed restatements; moves that keep a number; acts passed on the same day; a
retroactive act that cures a set-aside one; 43 replacements among amounts, signs and characters pasted
from a PDF; what a comparison marks; the lists and Backspace as the day changes; typing ahead, pasting
and resizing; time zones, odd file names and piped files.

I also tried 13 large inputs. Acts that renumber, restate or replace all of 10,000 provisions opened
in at most 10 s, applied or set aside. A 20,000-word section and one with 5,000 subdivisions
answered keys in under 0.2 s. Nothing panicked.

### Bugs, worst first
1. **A citation in a delayed restatement leads to the wrong provision, with no flag.**
   - Input:
     ```
     statute: Quay Act
     effective: 2000-01-01
     section 1: Tugs
         Sections [2] and [3] apply to tugs.
     section 2: Dues
         Pay.
     section 3: Speed
         Slow.

     amendment 1: Revision Act
     passed: 2003-01-01
     effective: 2003-01-01
     renumber 2 as 3, 3 as 4
     in 1 replace "[2] and [3]" with "[3] and [4]"

     amendment 2: Tugs Act
     passed: 2002-01-01
     effective: 2005-01-01
     restate 1
         Section [3] applies to tugs.
     ```
   - Right: from 2005 the [3] is flagged, by SPEC.md and rule 5. No. 2 was passed when 3 was "Speed",
     and its drafter never saw the [3] that No. 1 wrote. It is flagged if No. 2 says `replace 1`.
   - Seen: nothing is flagged, and even `o` goes to "Dues", the very section that No. 2 took out.
   - It also passes without No. 1's second line. That is the first review's gap about corrections,
     reached here by a drafter who changed no number. The input above doesn't depend on that rule.
2. **A move that keeps its number sets a sound amendment aside, and gives a false reason.**
   - Input: the sample, and No. 11, passed and effective 2003-06-01, with `renumber 10 as 10 after 11`.
   - Right: No. 2 applies from 2006. Its target, 10(1), was the same provision on every day between
     its dates, so by README.md's account of "ambiguous" the number never changed hands.
   - Seen: No. 2 is set aside, because "No. 11 changed what that number means". On 2007-01-01 there's no
     section 5A, and the fine is 500 crowns where it should be 2,000.
   - Such a move also sets a retroactive amendment aside, and flags a delayed one's sound citation.
3. **A comparison strikes out words that didn't change.**
   - Input: section 1 is `No tug shall enter the harbor during the hours of darkness.` An amendment has
     `in 1 replace "No" with "Unless it has a pilot on board, no"` and
     `in 1 replace "during the hours of darkness" with ""`. Press `c`.
   - Right: "tug shall enter the harbor" has no mark. README.md says that a comparison marks just what
     changed, and that unchanged words aren't marked.
   - Seen: `[-No tug shall enter the harbor during the hours of darkness-]{+Unless it has a pilot on
     board, no tug shall enter the harbor+}.` Both wordings are whole, but the change isn't picked out.

### For the owner to decide
I saw each of these. They follow the rules as written, but could hurt a clerk.
- **A delayed rewording can land in another subdivision.** 1(a) is "Tugs pay ten crowns", and 1(b)
  "Barges pay five crowns". Between the dates of `in 1 replace "ten crowns" with "nothing"`, they go up
  to twenty and ten. It then reads "Barges pay nothing", with no warning. This one matters most.
- **Closing words have no place in the file format.** In "A master who: (a) speeds; or (b) spills oil,
  is liable to a fine", the last words belong to (b), however they're indented. `repeal 1(b)` takes
  the fine away for (a) too. README.md doesn't warn of it.
- **Acts passed on the same day are taken to know each other.** No. 2 swaps 2 and 3 at once. No. 1,
  passed that day and effective a year later, has `repeal 2`. It repeals the old 3, with no warning.
- **Curing a set-aside amendment ends its doubts in hindsight.** A swap of 2 and 3 is set aside for
  missing words, so a later `repeal 2` is in doubt. Then a retroactive act, passed after both, supplies
  the words. The repeal now takes the old 3, with no warning, though nothing shows which was meant.
- **A delayed restatement undoes an amendment made between its dates.** It reprints "ten crowns"
  untouched, and so reverses a rise to twenty. The history shows both acts, but there's no warning.
- **A citation that waits for a number takes any insertion.** [4] is written after `insert 4: Oil` was
  set aside. Six years later another act inserts 4, "Dogs", and the reference passes.
- **Characters from a PDF hide a second occurrence.** If one "fine" has the ligature "ﬁ" or a
  zero-width space, or one "harbor" a soft hyphen, the other is replaced as if it were the only one.
  "5" is replaced inside "0·5", and "2" inside "1⁄2". A no-break space after `repeal` stops the
  program with "expected an instruction, such as “repeal 4”", on a line that looks just like one.
- **A set-aside insertion at the end isn't flagged there** if its amendment also names another section.
  The warning is only on that one, and `g` to the new number just says that there's no such section.
- **4.1 isn't under 4,** so `repeal 4` leaves it in force. NOTES.md allows the point in a label, but
  doesn't say this.
- **"As enacted" can be in the history of a section that wasn't.** A section inserted in 2003 has a line
  for 2000 if an original subdivision is moved into it.
