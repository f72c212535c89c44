# Notes

## Open questions about the spec
None.

## Rules that must always hold
1. A method's products and stated waste total exactly its starting weight. So do the weights that `--tenths` shows for them.
2. Only one method is chosen for each piece, and it has the highest value after labor. In `run`, each planned carcass gets the most valuable plan that's still open to it.
3. A product with no price is reported, and never assumed worthless. `run` reports those under the cuts that its lots name, even under a closed method.
4. A margin is the chosen method's lead over the best of the others that are open.
5. Every gram of trimmings in the plan is in the pool for its grade, once.
6. No cut, method or share that's written is dropped without a word.
7. A method is only offered for the piece that it was written under.
8. The summary adds up the planned cuts or carcasses and nothing else, and says so if any is left out. Its own weights add up as they're shown, with `--tenths` too.
9. A run whose output was lost or cut short never exits with 0, 3 or 4.
10. A price that's listed for waste never goes unused without a word, unless it's 0.
11. No more carcasses use a method than its limit allows, and the count that's shown is true.
12. Every carcass on the sheet is in exactly one batch.
13. The methods, money, limits, messages and exit code are the same with `--tenths` as without it.
14. Every weight that's shown is less than 0.1 kg from the true one.
15. Respelling a name in a way that still matches it changes no method, true weight, value, count against a limit or exit code.

## Other rules
- Of methods with equal value, the one that's listed first is chosen. The same goes for the runner-up.
- If every method loses money, the one that loses least is chosen.
- Values are compared exactly, and each is rounded to the cent only to be printed, with half a cent going away from zero. So a column can differ from its total by a few cents.
- Spare grams go to the shares that lost most by rounding down, and to the earlier of two that lost the same.
- With `--tenths`, a large cut, a batch's row and TOTAL are each rounded to the nearest tenth, with 0.05 kg going up. Their parts share out what's shown for them, from the top down, and spare tenths go as spare grams do. In the summary, TOTAL's parts are PRODUCTS, TRIM POOLS and WASTE, in that order.
- A product needs a price even if its share is 0%. A missing price is reported once, at the first line that needs it.
- Case doesn't count in the summary's order, but spaces do, so `strip steak` comes before `striploin`. And `ı` comes after `z`, though it matches `i`.
- A price for a name that no method sells is ignored, unless it's a waste name.
- The first word `waste` or `trim` is matched as any name is, so `waſte bone` is waste, as a share and in the price list. So is `was te`, which matches `waste`, but `was te bone` is the product `wastebone`.
- The keywords `method`, `lot` and `limit` and the price list's headings aren't names. Only their case may vary, so `LİMİT` isn't `limit`. No cut or share can have the first word `method`.
- A waste row that repeats a name, or whose price can't be read, is reported only for that.
- A product can't be in the price list twice, and two methods of one piece can't share a name. Large cuts and shares can.
- A large cut needs a method and a weight above 0, with up to 3 decimals. Prices and labor have up to 4, and labor can't be negative.
- A name can't contain a colon. It can contain `#`, and a line that starts with `#` and a digit is a name and not a comment. With a space between the two, as in `# 109 rib`, it's a comment.
- A comment reads as a cut or a piece if a colon in it is followed by a number of `kg` or `%`, even one that a cut couldn't have, such as `0 kg` or `5,5 kg`. Its indent is what's left without each leading `#` and one space after it. So a cut named `#A1 rib` is refused, and can be written `rib #A1`.
- Lines end with LF or CR LF. A lone CR in the middle of a line of the specification or the sheet is a mistake, even in a comment, and so is a vertical tab, a form feed or a Unicode line break.
- A mistake in the specification's indentation or line endings, or in the structure of the CSV, is reported alone. Other mistakes in a file are reported together. The prices aren't read until the specification is right, nor the sheet until both are.
- Indentation means nothing in a sheet. A comment can follow a lot's or a limit's numbers, and a `#` before them is part of a name.
- A count may have leading zeros, and the `x` before a weight needs no spaces.
- A sheet with no lot is reported at line 1, unless it has a `lot` line with a mistake of its own.
- A limit is shown with its names' case as typed in the sheet, and their spacing tidied.
- A piece of 0% uses its method's limit like any other, and closes the method above it once it has no open method.
- A tie goes to the method that's listed first even if that uses up a limit.

The owner has settled these:
- A missing price holds up its whole large cut, since the method that needs it might be the best one. The other large cuts are planned as usual.
- Selling a piece whole needs a method. Its price alone doesn't make that an alternative.
- Labor is by the piece, by weight or both.
- A grade has one price, however large its pool is, and grades aren't blended.
- Methods are compared on whole grams, which are the weights that are printed without `--tenths`.
- A piece of 0% is charged its labor, which can change the choice above it.
- Other columns in the price list are ignored.
