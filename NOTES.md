# Notes

## Open questions about the spec
- **Is an amendment set aside whole, or only the instruction that fails?** Whole. Half an amendment
  is a text that nobody passed.
- **What if an amendment gives a provision a number that's in use?** Both provisions are shown and
  flagged, since both were enacted. From then on that number is ambiguous.
- **Which day's numbers does an amendment use, if a number changes hands between its passing and its
  taking effect?** It could be either, so that counts as ambiguous. The amendment is set aside unless
  it quotes its target, and a citation of that number in its wording is flagged.

## Rules that must always hold
1. The text that I see for a day has every amendment that had taken effect by then and wasn't set
   aside, and none that took effect later.
2. Amendments apply in the order they take effect, whenever they were passed and however the files
   are arranged. Those that share a day go by the day passed, and then by their number.
3. The program never guesses. An amendment whose target is missing or ambiguous changes nothing.
4. If an amendment was set aside, I'm told so on the page that I'm reading.
5. A reference is flagged unless it leads to exactly one provision, the one it was written for.
6. A comparison hides nothing: it has all of the earlier wording and all of the later.
7. The program never changes my files.
