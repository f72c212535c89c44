# Notes

## Open questions about the spec
- **How much does a missing price hold up?** A method with an unpriced product might be the best one, so nothing can be chosen for its piece, or for any piece above it. That whole large cut is left unplanned, and the other large cuts are planned as usual.
- **May a piece be sold whole without a method that says so?** No. If its price alone made that an alternative, a price left off the list would drop the alternative without a word.
- **Is labor charged by the piece or by weight?** A method may give either, or both.
- **Does a pool of trimmings change what they're worth?** No. Each grade has one price per kilogram however large its pool is, and grades aren't blended.
- **What if a share isn't a whole number of grams?** It's moved by less than a gram, so that the method's weights still total exactly. Methods are compared on those weights, which are the ones that are printed.

## Rules that must always hold
1. A method's products and stated waste total exactly its starting weight.
2. Only one method is chosen for each piece, and it has the highest value after labor.
3. A product with no price is reported, and never assumed worthless.
4. A margin is the chosen method's lead over the best of the others.
5. Every gram of trimmings in the plan is in the pool for its grade, once.
