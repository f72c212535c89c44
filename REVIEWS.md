# Reviews

## 2027-01-07, at 35dfa7b

Two bugs, both small and both in the check for commented-out cuts. None in the planning, the limits, the money or the tenths.

### What was tried
- 6,000 drawn plans and runs, against a separate model that takes the carcasses one by one. They had ties, shares of 0%, cuts of a gram, negative and missing prices, pieces that share a name, and limits of 0, and half had `--tenths`. Every row, missing price and exit code agreed.
- The largest weights, prices and labor that can be read, in lots of a million. Nesting 15,000 levels deep, 3,000 limits, and 5,000 lots.
- Odd price lists and sheets: line endings, quotes, a byte-order mark, exponents and bad counts. Comments that resemble cuts.
- Files that are doubled, swapped, cut short, linked or piped in, and the program piped into itself. A closed or full output, and `--tenths` in each position.

### Bugs

**1. A commented-out cut hands its methods to the cut above, if a tab comes before its `kg`.** `<TAB>` stands for one tab, as when a number and its unit are pasted from a spreadsheet.

    shank: 10 kg
      method mince: labor 0
        mince: 100%
    # rib: 5<TAB>kg
      method steaks: labor 0
        ribeye: 100%

The prices are `mince,5` and `ribeye,30`.

- Right: exit 1 and a message for line 4, as with a space there. Without its `#`, the line is accepted as a cut of 5 kg. NOTES.md says that a method is only offered for the piece that it was written under, and this isn't among the exceptions that README.md lists.
- Seen: `plan` exits with 0 and no message. It says to cut the shank into 10 kg of ribeye, worth 300.00 and "250.00 over mince".
- A piece, `# eye: 20<TAB>%`, gets through too, and its method divides the product above it. So does `# rib: 5e0 kg`, which is also accepted without its `#`.

**2. A note with no number in it is refused as a commented-out cut.** In the file above, make line 4 `# shares: % of the chilled weight`, or `# units: kg`.

- Right: it's accepted. NOTES.md says that a comment reads as a cut or a piece if a colon is followed by a number of `kg` or `%`, and these have none.
- Seen: exit 1 and no plan, with "this comment reads as a cut or a piece, but the method on line 5 isn't commented out with it".

### For the owner to decide
README.md or NOTES.md already names each of these. Each was tried, and could hurt.

1. **Should a price list with other columns be checked for split prices?** Under `product,price,note`, the row `a,5,90` is a price of 5. A rival method at 5.50 then wins, with exit 0 and no message. A thousands comma does the same: `a,1,250.00` is a price of 1. And `waste bone,-0,50` escapes the refusal of priced waste.
2. **Are the other uncaught first lines still acceptable?** `# rib 5 kg`, `# sold out: rib #109: 5 kg`, or `# rib: 5 kg` indented as far as its methods, each give the wrong plan of bug 1 with no message.
3. **Should a tie spare a limited method?** Take two methods with the same yield, the first with `labor 10` and a limit of 1, and the second with `labor 1/kg`. A 10 kg carcass ties and uses up the limit, so a 100 kg one after it pays 90.00 more. The first carcass gained nothing by it.
4. **Should a piece of 0% use a limit?** With a limit of 1 on such a piece's only method, 2 of 3 carcasses are NOT PLANNED, for a piece that weighs nothing.
5. **Will carcasses be listed one to a line, each at its own weight?** Memory grows with the lots times the size of the cut. 5,000 lots took 850 MB for a cut of 775 lines, and 4.8 GB and 6.5 s for one of 4,663 lines.
6. **Does it matter that the floor's copy can disagree with its own summary?** With `--tenths`, four cuts of 1.05 kg are each 1.1, and TOTAL is 4.2. The example's one tenderloin is 3.2 in the instructions and 3.1 in the summary.
