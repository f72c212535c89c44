# Reviews

## 2027-01-07, at 35dfa7b

Two bugs, both small and both in the check for commented-out cuts. None in the planning, the limits, the money or the tenths.

### What was tried
- 6,000 drawn plans and runs, against a separate model that takes the carcasses one by one. They had ties, shares of 0%, cuts of a gram, negative and missing prices, pieces that share a name, and limits of 0, and half had `--tenths`. Every row, missing price and exit code agreed.
- The largest weights, prices and labor that can be read, in lots of a million. Nesting 15,000 levels deep, 3,000 limits, and 5,000 lots.
- Odd price lists and sheets: line endings, quotes, a byte-order mark, exponents and bad counts. Comments that resemble cuts.
- Files that are doubled, swapped, cut short, linked or piped in, and the program piped into itself. A closed or full output, and `--tenths` in each position.

### Bugs

**1. A commented-out cut hands its methods to the cut above, if a tab comes before its `kg`.** `<TAB>` stands for one tab, as when a number and its unit are pasted from a spreadsheet.

    shank: 10 kg
      method mince: labor 0
        mince: 100%
    # rib: 5<TAB>kg
      method steaks: labor 0
        ribeye: 100%

The prices are `mince,5` and `ribeye,30`.

- Right: exit 1 and a message for line 4, as with a space there. Without its `#`, the line is accepted as a cut of 5 kg. NOTES.md says that a method is only offered for the piece that it was written under, and this isn't among the exceptions that README.md lists.
- Seen: `plan` exits with 0 and no message. It says to cut the shank into 10 kg of ribeye, worth 300.00 and "250.00 over mince".
- A piece, `# eye: 20<TAB>%`, gets through too, and its method divides the product above it. So does `# rib: 5e0 kg`, which is also accepted without its `#`.

**2. A note with no number in it is refused as a commented-out cut.** In the file above, make line 4 `# shares: % of the chilled weight`, or `# units: kg`.

- Right: it's accepted. NOTES.md says that a comment reads as a cut or a piece if a colon is followed by a number of `kg` or `%`, and these have none.
- Seen: exit 1 and no plan, with "this comment reads as a cut or a piece, but the method on line 5 isn't commented out with it".

### For the owner to decide
README.md or NOTES.md already names each of these. Each was tried, and could hurt.

1. **Should a price list with other columns be checked for split prices?** Under `product,price,note`, the row `a,5,90` is a price of 5. A rival method at 5.50 then wins, with exit 0 and no message. A thousands comma does the same: `a,1,250.00` is a price of 1. And `waste bone,-0,50` escapes the refusal of priced waste.
2. **Are the other uncaught first lines still acceptable?** `# rib 5 kg`, `# sold out: rib #109: 5 kg`, or `# rib: 5 kg` indented as far as its methods, each give the wrong plan of bug 1 with no message.
3. **Should a tie spare a limited method?** Take two methods with the same yield, the first with `labor 10` and a limit of 1, and the second with `labor 1/kg`. A 10 kg carcass ties and uses up the limit, so a 100 kg one after it pays 90.00 more. The first carcass gained nothing by it.
4. **Should a piece of 0% use a limit?** With a limit of 1 on such a piece's only method, 2 of 3 carcasses are NOT PLANNED, for a piece that weighs nothing.
5. **Will carcasses be listed one to a line, each at its own weight?** Memory grows with the lots times the size of the cut. 5,000 lots took 850 MB for a cut of 775 lines, and 4.8 GB and 6.5 s for one of 4,663 lines.
6. **Does it matter that the floor's copy can disagree with its own summary?** With `--tenths`, four cuts of 1.05 kg are each 1.1, and TOTAL is 4.2. The example's one tenderloin is 3.2 in the instructions and 3.1 in the summary.

## 2027-01-07, a second review, at 0d2c737

Two more bugs, both narrow and both in reading text. None in the planning, the money or the tenths. The code hasn't changed since the review above, so its bugs and questions still stand.

### What was tried
- 30,000 runs of the example with up to three slips in one of its files: stray marks and digits, moved or doubled lines, other scripts, and invisible or control characters. None panicked or printed a raw escape. Each refusal named a line and printed no plan, `check` agreed with `run`, and `--tenths` changed only the weights.
- Names in German, Greek and Turkish, in both cases. Other ways to comment out a block, and item numbers that look like comments.
- Line numbers after quoted line breaks and blank lines in a price list. Negative amounts that round to 0. Repeated, shortened and misplaced options.
- A full or closed standard error, a slow non-blocking pipe, a limit on file size, and signals while planning and while writing. No plan that was cut short passed for a whole one.
- A sheet of 100,000 single carcasses of the example, which took 2.3 s and 870 MB.

### Bugs

**1. A Turkish name doesn't match its own capitals, so a limit can be exceeded with no message.**

    ön kol: 10 kg
      method ayır: labor 0
        İncik: 100%
          method dilim: labor 0
            osso buco: 100%
          method çek: labor 0
            kıyma: 100%
    incik: 10 kg
      method dilim: labor 0
        osso buco: 100%
      method çek: labor 0
        kıyma: 100%

The prices are `osso buco,30` and `kıyma,20`. The sheet is `lot ön kol: 5`, `lot incik: 5` and `limit incik: dilim: 2`.

- Right: 2 carcasses use `dilim`, and TOTAL is 2,200.00, as when line 3 has a plain `I`. `İ` is the capital of `i` in Turkish. README.md says that names match whatever their case, and that a limit covers every piece of that name.
- Seen: `run` has 7 carcasses use `dilim`, and says "2 of 2 used". TOTAL is 2,700.00, with exit 0 and no message.
- A price list in capitals fails too, though with a message: `KIYMA,20` gives `no price for "kıyma"` and exit 3.

**2. A whole method that's commented out with `#` and a tab is refused.** `<TAB>` stands for one tab.

    shank: 10 kg
      method mince: labor 0
        mince: 100%
    #<TAB>  method shin: labor 0
    #<TAB>    shin: 100%
      method steaks: labor 0
        ribeye: 100%

- Right: it's accepted, as with a space for each tab. README.md makes such a comment a mistake only if the next method is indented further, and counts the spaces on both sides of the `#`. Line 5 has four spaces besides its tab, and line 6 has two.
- Seen: exit 1 and no plan, with "this comment reads as a cut or a piece, but the method on line 6 isn't commented out with it" for line 5.
- A note that's indented by a tab, as in `<TAB># usual weight: 5 kg`, is refused in the same way.

The first review's bug 1 has one more input: `# rib: 5 kg` with a no-break space before `kg` gives the same wrong plan, with no message. That line is refused without its `#`, but it looks just like the one that's caught.

### For the owner to decide
Each of these was tried, and none is in the list above.

1. **Should `strip loin` and `striploin` be one name?** README.md says that names match whatever their spacing, but a space that's left out makes another name. If two cuts spell that piece in the two ways, `limit striploin: steaks: 2` lets 7 of 10 carcasses be cut into steaks, and says "2 of 2 used", with no message. Nor does a price for `trim 80CL` serve `trim 80 CL`, though that's reported.
2. **Should a line such as `#7-bone chuck: 5 kg` get a warning?** It's a name, as NOTES.md says, but README.md doesn't mention that. Someone who puts a `#` before the cut `7-bone chuck` still has it planned and added to TOTAL, with exit 0. Any other cut's first line would be refused.
3. **Should an earlier lot use up a limit that a later one can't do without?** Take two carcasses that gain 100.00 each by a method with a limit of 2, and then two of a cut that has no other method. The last two are NOT PLANNED, and TOTAL is 600.00. With the lots swapped, all four would be cut, for 1,000.00. Exit 4 flags it, but nothing says that the order is the cause.
4. **Should `run` exit with 0 if a missing price couldn't be reported?** With the example's `t-bone steak` unpriced, `limit full loin: bone-in: 0` and `2>/dev/full`, the message is lost, the exit code is 0 and the table shows no sign of it. The plan itself is right.
5. **Is "a few cents" the right promise for rounding?** The difference grows with the rows. For 1,000 lines of `lot round: 1 x 36.5 kg` in the example, the LOT rows come to 247,270.00, and TOTAL, which is right, is 247,267.00.
6. **Should a misspelled `method` hide the mistakes under it?** NOTES.md says that a file's mistakes are reported together. Under `methd mince: labor 0`, shares that total 90% aren't reported until the word is mended.
