# cutplan

cutplan helps the planners at a meat plant decide how to cut a carcass. You describe the methods by which each large cut can be divided, with their yields and labor, and give it the day's prices. It checks that the yields add up, picks the most valuable method for every piece, and prints the cutting instructions. It can also plan [a day's run](#a-days-run) of many carcasses, and show the weights [as the floor's scales read](#weights-in-tenths).

## Making a plan

From this folder, build the program, check the example's [specification](#the-specification), and plan it at the example's [prices](#the-prices):

    stet build -o tmp/cutplan
    tmp/cutplan check examples/hindquarter.cuts
    tmp/cutplan plan examples/hindquarter.cuts examples/prices.csv

The last command prints:

    CUTTING INSTRUCTIONS      kg  per kg   value  margin

    full loin             30.000          470.70
      method boneless                             64.04 over bone-in
        tenderloin         3.150   44.00  138.60
        striploin          7.800          203.22
          method steaks                           6.66 over keep whole
            strip steak    6.708   31.00  207.95
            trim 50CL      1.092    2.10    2.29
            labor                          -7.02
        sirloin           10.200   12.50  127.50
        trim 80CL          3.150    5.20   16.38
        waste bone         5.700
        labor                             -15.00

    round                 36.500          247.27
      method seamed                               52.32 over all to trim
        topside           10.585    9.80  103.73
        silverside         9.855    8.40   82.78
        knuckle            5.840    8.90   51.98
        trim 80CL          4.380    5.20   22.78
        waste bone         5.840
        labor                             -14.00

    PRODUCTS              46.338          712.54
      knuckle              5.840    8.90   51.98
      silverside           9.855    8.40   82.78
      sirloin             10.200   12.50  127.50
      strip steak          6.708   31.00  207.95
      tenderloin           3.150   44.00  138.60
      topside             10.585    9.80  103.73

    TRIM POOLS             8.622           41.45
      trim 50CL            1.092    2.10    2.29
      trim 80CL            7.530    5.20   39.16

    WASTE                 11.540
    LABOR                                 -36.02
    TOTAL                 66.500          717.97

This says to bone the full loin, which earns 64.04 more than the best that could be made of it bone-in. That lead over the runner-up is the margin. A piece's value is after labor, and the summary at the foot adds up all the cuts.

Money is added up exactly, and each figure is rounded to the cent only to be printed. So a column can differ from its total, and the difference grows with its rows. A thousand lots of one round from the example differ from their total by 3.00.

The exit code says how the command went.

| Exit code | Meaning |
|-|-|
| 0 | All is well. |
| 1 | A file has mistakes. They're listed by line, and no plan is printed. |
| 2 | The command line is wrong, or a file can't be read as UTF-8 text. |
| 3 | A product has no price. It's listed, and only the large cuts that don't need it are planned. `run` only has this code if that held up a carcass. |
| 4 | In `run`, a carcass had no method left, and none was held up by a price. |
| 101 | Standard output couldn't be written, whether or not a price is missing. |
| 141 | Standard output went to a pipe that was closed, as by `head`. |

Messages go to standard error, and losing one doesn't change the exit code. So `run` can exit with 0 when the message about a missing price was lost.

## The specification

    # A comment takes a whole line, or follows a value.
    full loin: 30 kg
      method boneless: labor 9.00 + 0.20/kg
        tenderloin: 10.5%
        striploin: 26%
          method steaks: labor 0.90/kg
            strip steak: 86%
            trim 50CL: 14%
          method keep whole: labor 0
            striploin: 100%
        sirloin: 34%
        trim 80CL: 10.5%  # 80% lean
        waste bone: 19%

- A **large cut** starts at the margin, with its weight. Indent what's under it with spaces.
- A **method** gives its labor cost for the piece, for each kilogram of the piece, or both. Methods under the same piece are alternatives.
- A method's **shares** are percentages of that piece, with up to 4 decimals, and have to total exactly 100%.
- A share with methods under it is a **piece**, and is divided by one of them. If it may also be sold whole, give it a method for that, since a price alone doesn't make that an alternative.
- `trim GRADE` goes to that grade's pool. `waste`, with or without a description, has no value. Any other share is a **product**.
- A **comment** hides only its own line, so to leave out a cut or a piece, comment out its methods too. A comment such as `# rib: 5 kg` or `# eye: 20%` is a mistake if the next line is a method that's indented further. Any amount that a cut or a share may have counts, with any kind of space before its unit. If it's only a note, line it up with the method. A note with no number, such as `# units: kg`, may stand anywhere.

A line that starts with `#` and a digit is a name, as item numbers such as `#109 rib` are. So `#7-bone chuck: 5 kg` isn't commented out, and is planned. To comment it out, put a space after the `#`.

The check on comments doesn't catch a cut's or a piece's hidden first line if:
- It has no `kg` or `%` amount straight after a colon, as in `# rib`, `# rib 5 kg`, `# rib: about 5 kg` or `# rib: 12 lb`. An amount in a remark, after a later `#`, doesn't count.
- It's indented as far as its methods, or further. Spaces on both sides of the `#` count, apart from the first one after it. A tab on either side counts as one space.
- A line that isn't commented out, such as a share of 0%, comes between it and the method.

Its methods then go to the nearest line above that's indented less and isn't a comment. They become alternatives for that cut or piece, or turn that product into a piece and divide it. Unless that makes some other mistake, such as shares that don't total 100%, there's no message, and the plan may tell you to cut the wrong piece by one of them.

## The prices

The price list is CSV with the columns `product` and `price`, which is per kilogram, as in [examples/prices.csv](examples/prices.csv). Price trimmings as `trim 80CL`. [Names](#names) match whatever their case and spacing. A blank price is a missing one, so write 0 for a product that really is worthless, or a negative price for one that costs money to dispose of.

A missing price holds up its whole large cut, since the method that needs it might be the best one. The other large cuts are planned as usual.

Waste has no value, so it's a mistake to give any price but 0 or a blank to a name whose first word is `waste`, even if no share has that name. If it's sold or costs a fee, name it as a product in both files, such as `bone` in place of `waste bone`.

Other columns are ignored, so a decimal comma can pass for a shorter price. Under `product,price,note`, the row `rib,12,50` is a price of 12 with the note 50, and `waste bone,-0,50` is a price of 0. Neither gets a message. Write prices with a decimal point.

## Names

In all three files, names match whatever their case, and spaces don't count. So `strip loin` is `Striploin`, `trim 80 CL` is `trim 80CL`, and `rib eye` and `ribeye` in one price list are a repeat. The one exception is the space after a first word `trim` or `waste`. `trimloin` and `wastebone` are products, distinct from `trim loin` and `waste bone`.

The program can't know a name's language, so `i`, `I`, `ı` and `İ` are all one letter, and `KIYMA` is `kıyma`. Other accents count, so `entrecôte` isn't `entrecote`.

Names are shown as they're typed. A row of the summary has the spelling that's first in the printed instructions, and is sorted by it.

## A day's run

    tmp/cutplan run examples/hindquarter.cuts examples/prices.csv examples/thursday.sheet

The third file is the day's sheet:

    lot full loin: 120
    lot round: 40 x 35 kg
    limit striploin: steaks: 19

- A **lot** is 1 to 1,000,000 carcasses of a large cut, each of the given weight, or else the specification's. Its name has to match exactly one large cut.
- A **limit** names a piece or a large cut, one of its methods, and how many of the day's carcasses may use that method, from 0 to 1,000,000. It covers every piece of that name and every lot, wherever its line stands. A carcass counts once, however many of its pieces use the method.
- Counts are plain digits. Names, weights, comments, blank lines and line endings are as in the specification, and keywords may be in any case.

Any other line is a mistake. So is a limit that's repeated or matches no method, and a sheet with no lot.

Carcasses are taken one by one, in the sheet's order. A method is **closed** once its limit is used up, and so is a method that yields a piece whose methods are all closed. Each carcass is planned as `plan` would plan it, at its own weight and with its own labor, as if the closed methods were deleted. So margins are over open methods only.

**Earlier lots get first call on a limit, even where a later one would earn more.** Put first the lots that should have it.

A carcass isn't planned, and uses no limit, if it has no open method or if its open methods need a missing price. So a limit of 0 lets you plan without a price. Every unpriced product under the cuts that the lots name is still reported, even under a closed method. The other cuts are ignored.

A lot's consecutive carcasses with the same instructions are one **batch**. Its row has the weight and value of them all, and the rows under it are for one carcass. The summary adds up every planned carcass, and the table ends with how much of each limit was used:

    LOT 1: 19 of 120           570.000           8,943.32
    full loin                   30.000             470.70
      method boneless                                      64.04 over bone-in
    ...
    TOTAL                    5,000.000          65,272.56

    LIMITS
      striploin: steaks                                    19 of 19 used

Time and memory grow with the number of batches and the size of their cuts' trees, and not with the number of carcasses. A thousand lots of a million full loins take under 0.1 s. A thousand lots of a single cut that's 3,000 lines long take about a second and 600 MB.

## Weights in tenths

    tmp/cutplan plan examples/hindquarter.cuts examples/prices.csv --tenths

`--tenths` shows every weight in the `kg` column to 0.1 kg. It may stand anywhere after `plan` or `run`, and `check` doesn't take it. The methods, money, limits, messages and exit code are the same as without it, since they still come from whole grams.

    full loin             30.0          470.70
      method boneless                           64.04 over bone-in
        tenderloin         3.2   44.00  138.60
        striploin          7.8          203.22
          ...
        sirloin           10.2   12.50  127.50
        trim 80CL          3.1    5.20   16.38
        waste bone         5.7

Every weight is less than 0.1 kg from the true one, and **a method's shares still total the weight that's shown for their piece.** So a share isn't always at its nearest tenth. The tenderloin and the trim above both weigh 3.150 kg, and rounding both up would make 30.1 kg. A share that comes out as `0.0` keeps its row.

A batch's row and the summary start from the true weights, and not from the tenths in the instructions. The summary adds up within itself in the same way as a method. So its figures can differ from what the instructions' tenths come to, even for a product that has only one row. Here it shows 3.1 for the tenderloin.

## How sure is it?

`stet prove --thorough` checks the proofs, and `stet test --thorough --scripts` runs the tests.

### What is proved

The proofs hold for every input, but only for a command that finishes, so they don't rule out running out of memory or stack. They are mostly about working out the plan, from what was read. Reading the files and printing the table are mostly only tested.

**The files.** In an accepted specification, every method's shares total 100%, and each line that isn't taken for a blank or a comment becomes one cut, method or share. An accepted sheet likewise has one lot or limit for each such line. In an accepted price list, no name for waste matches a price other than 0.

**The plan.** A method's weights total exactly the weight of its piece, and each is less than a gram from its share. At those weights, no other combination of methods is worth more after labor than the chosen one. A tie goes to the method that's listed first, and a margin is the lead over the best of the others.

**Missing prices.** `plan` plans a large cut exactly when all the products of all its methods have prices. It writes one message for each name that lacks a price, and `run` does the same for the cuts that its lots name.

**The summary.** Each product and grade of trim is listed once, with the weight that the chosen methods yield and its value at the listed price. The sections, the waste, the labor and the total add up exactly before money is rounded, and the total has a note exactly when something was left unplanned.

**A day's run.** No more carcasses use a method than its limit allows, and each lot's batches add up to its count. The batches are in the sheet's order, and each gets the best plan from the methods that the earlier ones left open. A batch is left unplanned only if it has no open method, or an open method needs a missing price.

**Tenths.** A weight that's worked out in tenths is less than 0.1 kg from the true one, and no tenth is lost or gained when it's shared among its parts.

**Exit codes.** If the table is written, the exit code is 3 exactly when a missing price held something up, and 4 exactly when none did but a carcass had no method left. If writing the table fails, the code is neither.

### What is only tested

Reading the text is only tested. That includes the nesting, the comments, the names and numbers on each line, which names match, and that a file with no mistakes is accepted.

It is also only tested that the printed table shows the plan faithfully, with each figure in its own row and the summary in order. So are which shares get the spare grams and tenths, that a batch is never split without need, that `--tenths` changes nothing but the weights, the wording and line numbers of messages, and the other exit codes.

The main tests draw random specifications, prices and sheets, and compare what's printed with a slow model that tries every combination of methods, one carcass at a time. Others damage a specification, comment out its parts or respell its names. Scripts run the built program on 50,000 cuts, on 1,000 levels of nesting, and with a full disk and a closed pipe.
