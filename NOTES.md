# Notes

## Rules that must always hold
1. A method's products and stated waste total exactly its starting weight.
2. Only one method is chosen for each piece, and it has the highest value after labor. In `run`, each planned carcass gets the most valuable plan that's still open to it.
3. A product with no price is reported, and never assumed worthless. `run` reports those under the cuts that its lots name, even under a closed method.
4. A margin is the chosen method's lead over the best of the others that are open.
5. Every gram of trimmings in the plan is in the pool for its grade, once.
6. No cut, method or share that's written is dropped without a word.
7. A method is only offered for the piece that it was written under.
8. The summary adds up the planned cuts or carcasses and nothing else, and says so if any is left out. Its own weights add up as they're shown.
9. A command whose standard output was lost or cut short never exits with 0, 3 or 4.
10. A price that's listed for waste never goes unused without a word, unless it's 0. Its row gets one message, so a repeated name or a price that can't be read is reported only as that.
11. No more carcasses use a method than its limit allows, and the count that's shown is true.
12. Every carcass on the sheet is in exactly one batch.
13. `--tenths` changes no method, money, limit, message or exit code. Every weight that it shows is less than 0.1 kg from the true one, and a method's shares and the summary still add up as they're shown.
14. Respelling a name in a way that still matches it changes no method, true weight, value, count against a limit or exit code.

## Other rules

### Choosing a method
- Methods are compared on whole grams and exact money. If they all lose money, the one that loses least is chosen.
- A tie goes to the method that's listed first, even if that uses up a limit. So does a tie for runner-up.
- A share of 0% counts like any other. As a product, it needs a price. As a piece, it's charged its labor, uses its method's limit, and closes the method above it once it has no open method.
- A grade of trimmings has one price, however large its pool is, and grades aren't blended.
- Apart from waste, a price for a name that no method sells is ignored.

### What's printed
- Money is rounded to the nearest cent, with half a cent going away from zero.
- A weight is shared out from the top down. Each part is rounded down, and the spare grams or tenths go to the parts that lost most, and then to the earlier ones. The tenths start from a large cut, a batch's row and TOTAL, which each get the nearest tenth, with 0.05 kg going up. TOTAL's parts are PRODUCTS, TRIM POOLS and WASTE, in that order.
- Case doesn't count in the summary's order, but spaces do, so `strip steak` comes before `striploin`. And `ı` comes after `z`, though it matches `i`.
- A limit is shown with its names' case as typed in the sheet, and their spacing tidied.

### Names and keywords
- A name can contain `#`, but not a colon. A line that starts with `#` and anything but a digit is a comment, so a cut named `#A1 rib` is refused, and can be written `rib #A1`.
- The first word `waste` or `trim` is matched as any name is, so `waſte bone` is waste, as a share and in the price list. So is `was te`, which matches `waste`, but `was te bone` is the product `wastebone`.
- The keywords `method`, `lot` and `limit` and the price list's headings aren't names. Only their case may vary, so `LİMİT` isn't `limit`. No cut or share can have the first word `method`.
- A product can't be in the price list twice, and two methods of one piece can't share a name. Large cuts and shares can.

### Reading the files
- A large cut needs a method and a weight above 0, with up to 3 decimals. Prices and labor have up to 4, and labor can't be negative.
- A comment reads as a cut or a piece if a colon in it is followed by a number of `kg` or `%`, even one that a cut couldn't have, such as `0 kg` or `5,5 kg`. Its indent is what's left without each leading `#` and one space after it.
- Lines end with LF or CR LF. A lone CR in the middle of a line of the specification or the sheet is a mistake, even in a comment, and so is a vertical tab, a form feed or a Unicode line break.
- In a sheet, indentation means nothing, a count may have leading zeros, and the `x` before a weight needs no spaces. A comment can follow a lot's or a limit's numbers, and a `#` before them is part of a name.

### Messages
- A mistake in the specification's indentation or line endings, or in the structure of the CSV, is reported alone. Other mistakes in a file are reported together, though a line that should be a cut or a method and isn't hides those under it.
- The prices aren't read until the specification is right, nor the sheet until both are.
- A missing price is reported once, at the first line that needs it.
- A sheet with no lot is reported at line 1, unless it has a `lot` line with a mistake of its own.
