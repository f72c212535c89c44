# cutplan

Reads the alternative ways to divide a carcass, checks that their yields add up, and prints the most valuable cutting plan at the day's prices. It also plans [a day's run](#a-days-run) of many carcasses, with limits on methods. With `--tenths`, it shows the weights [as the floor's scales read](#weights-in-tenths).

    stet build -o tmp/cutplan
    tmp/cutplan check examples/hindquarter.cuts
    tmp/cutplan plan examples/hindquarter.cuts examples/prices.csv

The last command prints:

    CUTTING INSTRUCTIONS      kg  per kg   value  margin

    full loin             30.000          470.70
      method boneless                             64.04 over bone-in
        tenderloin         3.150   44.00  138.60
        striploin          7.800          203.22
          method steaks                           6.66 over keep whole
            strip steak    6.708   31.00  207.95
            trim 50CL      1.092    2.10    2.29
            labor                          -7.02
        sirloin           10.200   12.50  127.50
        trim 80CL          3.150    5.20   16.38
        waste bone         5.700
        labor                             -15.00

    round                 36.500          247.27
      method seamed                               52.32 over all to trim
        topside           10.585    9.80  103.73
        silverside         9.855    8.40   82.78
        knuckle            5.840    8.90   51.98
        trim 80CL          4.380    5.20   22.78
        waste bone         5.840
        labor                             -14.00

    PRODUCTS              46.338          712.54
      knuckle              5.840    8.90   51.98
      silverside           9.855    8.40   82.78
      sirloin             10.200   12.50  127.50
      strip steak          6.708   31.00  207.95
      tenderloin           3.150   44.00  138.60
      topside             10.585    9.80  103.73

    TRIM POOLS             8.622           41.45
      trim 50CL            1.092    2.10    2.29
      trim 80CL            7.530    5.20   39.16

    WASTE                 11.540
    LABOR                                 -36.02
    TOTAL                 66.500          717.97

A piece's value is after labor. A margin is the chosen method's lead over the runner-up, with the best made of the runner-up's own pieces.

Money is added up exactly, and each figure is rounded to the cent only to be printed. So a column can differ from its total, and the difference grows with its rows. A thousand lots of one round from the example differ from their total by 3.00.

| Exit code | Meaning |
|-|-|
| 0 | All is well. |
| 1 | A file has mistakes. They're listed by line, and no plan is printed. |
| 2 | The command line is wrong, or a file can't be read as UTF-8 text. |
| 3 | A product has no price. It's listed, and only the large cuts that don't need it are planned. `run` only has this code if that held up a carcass. |
| 4 | In `run`, a carcass had no method left, and none was held up by a price. |
| 101 | Standard output couldn't be written, whether or not a price is missing. |
| 141 | Standard output went to a pipe that was closed, as by `head`. |

Messages go to standard error, and losing one doesn't change the exit code. So `run` can exit with 0 when the message about a missing price was lost.

## The specification

    # A comment takes a whole line, or follows a value.
    full loin: 30 kg
      method boneless: labor 9.00 + 0.20/kg
        tenderloin: 10.5%
        striploin: 26%
          method steaks: labor 0.90/kg
            strip steak: 86%
            trim 50CL: 14%
          method keep whole: labor 0
            striploin: 100%
        sirloin: 34%
        trim 80CL: 10.5%  # 80% lean
        waste bone: 19%

- A **large cut** starts at the margin, with its weight. Indent what's under it with spaces.
- A **method** gives its labor cost for the piece, for each kilogram of the piece, or both. Methods under the same piece are alternatives.
- A method's **shares** are percentages of that piece, with up to 4 decimals, and have to total exactly 100%.
- A share with methods under it is a **piece**, and is divided by one of them. If it may also be sold whole, give it a method for that, since a price alone doesn't make that an alternative.
- `trim GRADE` goes to that grade's pool. `waste`, with or without a description, has no value. Any other share is a **product**.
- A **comment** hides only its own line, so to leave out a cut or a piece, comment out its methods too. A comment such as `# rib: 5 kg` or `# eye: 20%` is a mistake if the next line is a method that's indented further. Any amount that a cut or a share may have counts, with any kind of space before its unit. If it's only a note, line it up with the method. A note with no number, such as `# units: kg`, may stand anywhere.

A line that starts with `#` and a digit is a name, as item numbers such as `#109 rib` are. So `#7-bone chuck: 5 kg` isn't commented out, and is planned. To comment it out, put a space after the `#`.

The check on comments doesn't catch a cut's or a piece's hidden first line if:
- It has no `kg` or `%` amount straight after a colon, as in `# rib`, `# rib 5 kg`, `# rib: about 5 kg` or `# rib: 12 lb`. An amount in a remark, after a later `#`, doesn't count.
- It's indented as far as its methods, or further. Spaces on both sides of the `#` count, apart from the first one after it. A tab on either side counts as one space.
- A line that isn't commented out, such as a share of 0%, comes between it and the method.

Its methods then go to the nearest line above that's indented less and isn't a comment. They become alternatives for that cut or piece, or turn that product into a piece and divide it. Unless that makes some other mistake, such as shares that don't total 100%, there's no message, and the plan may tell you to cut the wrong piece by one of them.

## The prices

The price list is CSV with the columns `product` and `price`, which is per kilogram, as in [examples/prices.csv](examples/prices.csv). Price trimmings as `trim 80CL`. [Names](#names) match whatever their case and spacing. A blank price is a missing one, so write 0 for a product that really is worthless, or a negative price for one that costs money to dispose of.

A missing price holds up its whole large cut, since the method that needs it might be the best one. The other large cuts are planned as usual.

Waste has no value, so it's a mistake to give any price but 0 or a blank to a name whose first word is `waste`, even if no share has that name. If it's sold or costs a fee, name it as a product in both files, such as `bone` in place of `waste bone`.

Other columns are ignored, so a decimal comma can pass for a shorter price. Under `product,price,note`, the row `rib,12,50` is a price of 12 with the note 50, and `waste bone,-0,50` is a price of 0. Neither gets a message. Write prices with a decimal point.

## Names

In all three files, names match whatever their case, and spaces don't count. So `strip loin` is `Striploin`, `trim 80 CL` is `trim 80CL`, and `rib eye` and `ribeye` in one price list are a repeat. The one exception is the space after a first word `trim` or `waste`. `trimloin` and `wastebone` are products, distinct from `trim loin` and `waste bone`.

The program can't know a name's language, so `i`, `I`, `ı` and `İ` are all one letter, and `KIYMA` is `kıyma`. Other accents count, so `entrecôte` isn't `entrecote`.

Names are shown as they're typed. A row of the summary has the spelling that's first in the printed instructions, and is sorted by it.

## A day's run

    tmp/cutplan run examples/hindquarter.cuts examples/prices.csv examples/thursday.sheet

The third file is the day's sheet:

    lot full loin: 120
    lot round: 40 x 35 kg
    limit striploin: steaks: 19

- A **lot** is 1 to 1,000,000 carcasses of a large cut, each of the given weight, or else the specification's. Its name has to match exactly one large cut.
- A **limit** names a piece or a large cut, one of its methods, and how many of the day's carcasses may use that method, from 0 to 1,000,000. It covers every piece of that name and every lot, wherever its line stands. A carcass counts once, however many of its pieces use the method.
- Counts are plain digits. Names, weights, comments, blank lines and line endings are as in the specification, and keywords may be in any case.

Any other line is a mistake. So is a limit that's repeated or matches no method, and a sheet with no lot.

Carcasses are taken one by one, in the sheet's order. A method is **closed** once its limit is used up, and so is a method that yields a piece whose methods are all closed. Each carcass is planned as `plan` would plan it, at its own weight and with its own labor, as if the closed methods were deleted. So margins are over open methods only.

**Earlier lots get first call on a limit, even where a later one would earn more.** Put first the lots that should have it.

A carcass isn't planned, and uses no limit, if it has no open method or if its open methods need a missing price. So a limit of 0 lets you plan without a price. Every unpriced product under the cuts that the lots name is still reported, even under a closed method. The other cuts are ignored.

A lot's consecutive carcasses with the same instructions are one **batch**. Its row has the weight and value of them all, and the rows under it are for one carcass. The summary adds up every planned carcass, and the table ends with how much of each limit was used:

    LOT 1: 19 of 120           570.000           8,943.32
    full loin                   30.000             470.70
      method boneless                                      64.04 over bone-in
    ...
    TOTAL                    5,000.000          65,272.56

    LIMITS
      striploin: steaks                                    19 of 19 used

Time and memory grow with the number of batches and the size of their cuts' trees, and not with the number of carcasses. A thousand lots of a million full loins take under 0.1 s. A thousand lots of a single cut that's 3,000 lines long take about a second and 600 MB.

## Weights in tenths

    tmp/cutplan plan examples/hindquarter.cuts examples/prices.csv --tenths

`--tenths` shows every weight in the `kg` column to 0.1 kg. It may stand anywhere after `plan` or `run`, and `check` doesn't take it. The methods, money, limits, messages and exit code are the same as without it, since they still come from whole grams.

    full loin             30.0          470.70
      method boneless                           64.04 over bone-in
        tenderloin         3.2   44.00  138.60
        striploin          7.8          203.22
          ...
        sirloin           10.2   12.50  127.50
        trim 80CL          3.1    5.20   16.38
        waste bone         5.7

Every weight is less than 0.1 kg from the true one, and **a method's shares still total the weight that's shown for their piece.** So a share isn't always at its nearest tenth. The tenderloin and the trim above both weigh 3.150 kg, and rounding both up would make 30.1 kg. A share that comes out as `0.0` keeps its row.

A batch's row and the summary start from the true weights, and not from the tenths in the instructions. The summary adds up within itself in the same way as a method. So its figures can differ from what the instructions' tenths come to, even for a product that has only one row. Here it shows 3.1 for the tenderloin.

## How sure is it?

### Proved

The proofs cover working out the plan and its summary. That the printed table shows them faithfully, with the chosen method and each figure in its own row, is only tested. The proofs are about runs that finish, so they don't rule out running out of memory or stack.

Reading the specification:
- If it's accepted, each line that isn't blank or a comment becomes one cut, method or share, in order. Each has the weight, labor or percentage that was read from its own line.
- If it's refused, there's at least one problem to report.
- Every method's shares total 100%.

Reading the price list:
- If it's accepted, every price that was read for waste is blank or 0. So no waste name matches any other price, however either is spelled.

Names:
- If two names match and one is a name for waste or for trimmings, so is the other. Which names match is only tested.

Planning, for any tree of methods and any prices once they've been read:
- A method's weights total exactly the weight of its piece, and each is less than a gram from its share.
- Every method of every piece is valued, at the listed prices and with its own labor. One is chosen, and none is worth more.
- No other combination of methods for a large cut is worth more, at those weights.
- A margin is the lead over the best of the other methods. Of equals, the first is chosen, and the first of the rest is the runner-up.

Missing prices:
- A large cut gets a plan exactly when all the products of all its methods have prices.
- Once both files are accepted, `plan` writes one message for each name that lacks a price, under any cut, and none for any other name. If the plan is written out, the exit code is 3 exactly when there is such a name. If writing it fails, the code isn't 3.

The summary, over all the planned cuts:
- Each product and each grade of trim weighs what the chosen methods yield of it, and is worth that weight at its listed price.
- Each is listed once, and PRODUCTS and TRIM POOLS are each the sum of what's listed under them.
- WASTE is the chosen methods' waste, and LABOR is their labor.
- TOTAL is the weight of the planned cuts, and the sum of their values. It has a note exactly when a cut was left out.
- These sums are exact before money is rounded. Rounding gives the nearest cent, with half a cent going away from zero.

A day's run:
- An accepted sheet has as many lots and limits as it has lines that aren't blank or comments.
- No more carcasses use a method than its limit allows, and they're counted correctly.
- Each lot's batches add up to its count, and the batches are in the sheet's order.
- Each batch is planned at its lot's weight, from just the methods that the earlier batches left open. All that's said under Planning holds for those methods.
- A batch is left unplanned exactly when its cut has no open method, or an open method needs a missing price.
- What's said of the summary holds for all the planned carcasses, each with its own labor.
- Each name that lacks a price under the lots' cuts gets one message, whether its method is open or closed, and no other name does.
- If the table is written out, the exit code is 3 exactly when a price held up a batch, and 4 exactly when none did and a batch had no method left. If writing it fails, the code is neither.

Weights in tenths:
- A weight that's worked out in tenths is less than 0.1 kg from the true one.
- When a weight's tenths are shared out among its parts, none is lost or gained.
- What's said above of the missing-price messages and exit codes 3 and 4 holds with the option too.

### Only tested

- That a specification with no mistakes is accepted.
- Splitting the specification into lines, telling which are comments, and nesting them by their indents.
- Refusing a method whose cut or piece is commented out.
- Reading a line's name and numbers, and telling products, trimmings and waste apart by their names.
- Splitting the price list into rows and reading their names and numbers, so that a blank price is missing and not 0.
- Matching names whatever their case and spacing, and so which pieces a limit covers, and that respelling a name changes no result.
- The summary's order, and the spelling in each of its rows.
- That a price list with no mistakes is accepted, and that one with a mistake ends the run with no plan.
- Reading a sheet's names and numbers, finding the cut that a lot names, and which sheets are refused.
- That a batch is never split without need, and the counts, weight and value in its row.
- Which shares get the spare grams, and the spare tenths.
- That weights are shown in tenths with `--tenths` and to the gram without it, and that the option changes nothing else that's printed.
- The messages' wording, the line at which a missing price is reported, and the other exit codes.
- Making the table from the plan and printing it, including the rounded money, the tenths and how much of each limit was used.

The tests draw specifications of up to three large cuts, with weights to the gram, names typed in several ways and some prices left out. They compare all that the command prints, apart from the padding of its columns, with a model that tries every combination of methods. They also check that a drawn specification reads back as it was written, and that a damaged one is either refused or keeps every line at its depth. They comment out each piece in turn, which has to be refused, and each whole cut and method, which has to be the same as deleting it. They try every short amount and margin in a comment. They respell each name in a day's three files, which has to leave the figures and the exit code as they were, and match every letter that has a capital against it, in English and in Turkish. They price a share under names that are waste or only look like it, and the price has to be either refused or counted. They draw sheets of up to four lots with limits, and compare all that `run` prints with a model that takes the carcasses one by one. Each drawn plan and run is printed again with `--tenths`, where only the weights may differ, by less than 0.1 kg, and every method and the summary have to add up as they're printed. Scripts run the built program on 50,000 cuts, on 50,000 prices for waste, on a method of 50,000 shares, on 1,000 levels of nesting and on up to 50,000 lots of a million, and with a full disk and a closed pipe.
