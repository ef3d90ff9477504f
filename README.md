# Who Owns This Company

A form that tells a payment provider which people stand behind a business. It follows ownership through any number of holding companies, and asks for details from each person who owns enough. It runs in the browser, saves there, and sends nothing anywhere.

It's written in Stet, whose pages are experimental. It has only been tried in Chromium.

    stet run --watch    # serves the page, and needs Node 22.15 or later
    stet test           # runs the tests, some of them in Chromium
    stet prove          # proves the claims
    stet release        # writes the site to site/dist

## Using it

The page opens on an example, and the Examples menu has two more. Press **Start your own** for a blank form.

1. **Shareholders.** List who holds the shares. Each company opens a section for its own. A stake can be `25%`, `1/3`, `33 1/3` or `250 of 1,000`, and a bare number is a percentage. The chart follows along, and pointing at someone in it picks out their routes.
2. **People.** Each person over the threshold gets a section for their details, with the sum behind their share. The threshold starts at "more than 25%". It can be anything from 0% to 100%, and can include the line itself.
3. **Declaration.** Read the chart, the shares and what's unexplained. Then sign, and print it or download it as JSON.

## Its rules

- Stakes are exact fractions. They're multiplied along each chain, and a person's routes are added up.
- A rounded figure is marked "≈", and takes more places if two would show it on the wrong side of the threshold.
- A name means one person or company, whatever its capitals and spacing. So two people with the same name need something to tell them apart, such as a middle name. The form asks about people's names that are nearly the same, and can combine them.
- Circular ownership is named and blocks finishing, even if it's a company that holds its own shares. Until it's broken, the share that goes round it counts as unexplained. Where circles overlap, breaking one may bring another to light.
- Finishing also needs the business's name, a shareholder, stakes that can be read and come to at most 100% in each company, the details of everyone over the threshold, and no shareholder left half typed.
- An unexplained share doesn't block finishing. The declaration says how large it is, where it stops, and whether it could put someone over the threshold.
- Any change takes away the signature.
- The details of someone who drops under the threshold are kept, but aren't declared. Removing a person removes their details too.

## What's proved

The claims are in site/src/rules, and hold for each call that returns.

- Adding, subtracting, multiplying and comparing two fractions is exact, and so is comparing a share with the threshold. Anyone who owns at least as much as someone who meets the threshold meets it too (fraction.stet, threshold.stet).
- Each holding that's followed carries exactly its stake of its company's share, and each party's share is the sum of what reaches it. What ends up with all the parties comes to exactly the whole business (trace.stet). One division in this is checked on every call for a remainder, and isn't proved to have none.
- If no circle is reported, each holding with a readable stake is followed exactly once. Each person appears in the result once, with all that reaches them (ownership.stet).
- No two parties have the same name (structure.stet). Which spellings count as the same is only tested.
- If no circle is reported, there isn't one, of any length (walk.stet). That a reported circle is real, and has the right names, is only tested.
- A finished declaration has no circle, no unreadable stake, no company whose stakes total over 100%, and nobody over the threshold with a detail missing (declaration.stet). Totaling a company's stakes, what counts as a filled-in detail, and that a good form can be finished are only tested.
- A stake that's accepted is more than 0% and at most 100% (stake.stet). That it's read as the right number is only tested.
- The number that a share is rounded to is on the same side of each line that it's checked against (percent.stet). That the threshold is one of those lines, and the writing of the digits, are only tested.

## What's only tested

Everything else is only tested, including the unexplained total, the list of routes, the chart, saving, Undo, the download and all that the page shows. Shares and the unexplained total are compared with a slow model on generated structures, and circles with Stet's graph library. The page tests read back figures that were worked out by hand.

## The code

In site/src, rules/ has the rules, chart/ lays out the chart, and views/ draws the page. state.stet, entries.stet and navigation.stet hold the state.

The page uses Stet's look, data table, zoomable, tabs, combobox, menus, dialog, toasts, avatar, icons and undo. It leaves out extra/tree_view, since a company can sit behind several others but needs just one section, and the rows here are fields to type in.
