# Who Owns This Company

A form that tells a payment provider which people stand behind a business. It follows ownership through any number of holding companies, and asks for details from each person who owns enough or controls it, or else from a senior manager. It runs in the browser, saves there, and sends nothing anywhere.

It's written in Stet, whose pages are experimental. It has only been tried in Chromium.

    stet run --watch    # serves the page, and needs Node 22.15 or later
    stet test           # runs the tests, some of them in Chromium
    stet test --scripts # also prints a long declaration to a PDF, and reads it back
    stet prove          # proves the claims
    stet release        # writes the site to site/dist

## Using it

The page opens on an example, and the Examples menu has two more. Press **Start your own** for a blank form.

1. **Shareholders.** List who holds the shares. Each company opens a section for its own, where it can also be marked as publicly traded. A stake can be `25%`, `1/3`, `33 1/3` or `250 of 1,000`, and a bare number is a percentage. The chart follows along, and pointing at someone in it picks out their routes.
2. **People.** Each person who has a ground gets one section for their details, with their grounds and the sums behind them, headed "What they own" and "What they control". Name anyone who controls the business by other means here, and a senior manager if one is needed. The threshold starts at "more than 25%". It can be anything from 0% to 100%, and can include the line itself.
3. **Declaration.** Read the chart, the shares and what's unexplained, and answer any question about similar names. Then sign, and print it or download it as JSON.

## Whose details are needed

There are four grounds. The People step, the declaration and its printout give each in words, and the download lists them under these names, in this order.

- **`ownership`.** Their share meets the threshold. Someone with no holding never does, even at "at least 0%".
- **`control`.** Their controlled stake is above zero and meets the threshold, or is more than half. A person controls a company when their own stakes in it, and those of the companies that they control, come to more than half. These count in full, unmultiplied. Exactly half isn't control, and a circle can't create it. The controlled stake is that same sum for the business, so a large enough direct holding is both of these grounds.
- **`other_control`.** They're named as controlling the business by other means, with a description of how. Any number of people can be.
- **`senior_manager`.** They're named as the senior manager, with a job title, and nobody has another ground. Finishing then needs one. At other times the entry and its details are kept, and can be removed, but aren't asked for or declared.

The last two are roles.

- A role can go to a shareholder or to someone new, but not to a company, so someone who has one can't be corrected to a company. The rules on names below apply, even to a manager who isn't needed.
- Naming another manager replaces the first. Nobody can be named twice for control by other means, but combining two people keeps the roles of both, with each description.
- Someone with no holding isn't in the chart or the table of shares. Those two mark each shareholder who has `control` or `other_control`.
- Control and roles change nobody's share, nor the unexplained share.
- The companies that are shown behind a controlled stake are those that lead to it, each with all the stakes in it that count for that person.
- In the download, each person has `controlled_stake` and `grounds`. `control_description` and `job_title` are there just when their ground is, and two descriptions are joined by "; ". Someone with a ground and no holding has the share "0".
- A form that was signed before control counted stays signed only if it's still complete, and declares the details of the same people. Otherwise it opens as a draft.

## Publicly traded companies

Any company but the business can be marked as publicly traded, with the name of its exchange. Whatever it doesn't pass on to its listed shareholders is then its own share, even if that's 0%, and isn't unexplained. It's never a beneficial owner, and is asked for no details.

- A mark changes no person's share, controlled stake or grounds, and hides no holding, circle or faulty stake. Every listed holding is shown, checked and declared.
- Its section demands no shareholders, but they can be added, changed and removed there. Marking drops nothing that's half typed.
- The chart marks it, with all that reaches it in its box, as for any company, and draws no "Not listed" box above it. The bar and the table give its own share a part after the people, and the declaration and its printout name it with that share and its exchange. The download lists each under `publicly_traded`, with `name`, `exchange` and `share`, in the order of their sections.
- A blank exchange holds up signing.
- In a finished declaration, the people's shares, these companies' own shares and the unexplained share come to exactly 100%.
- Marking a company and then removing the mark leaves every figure as it was.
- The mark stays when the company's name is corrected, and leaves the form with the company. A marked company can't be corrected to a person.
- Combining two companies keeps a mark that either has, unless the one that's kept is the business. The kept one's exchange stands, and a blank one is filled from the other.
- Forms that were saved before there were marks open with none, and signed ones stay signed. One that was signed when the holdings in a marked company didn't count opens as a draft if it has any such holding.

## Its other rules

- Stakes are exact fractions. They're multiplied along each chain, and a person's routes are added up.
- A point in a stake is a decimal mark, so "1.500" is 1.5%, and not 1,500 shares. "97 133/211%" is refused, though the page can show it, since it looks like a count of shares ("206/211" works). A stake has no limit on length, and one of 1,500 digits stalls the page for over ten seconds.
- A rounded figure is marked "≈", and takes more places if two would show it on the wrong side of the threshold, or, in the warning below, of 25%. A controlled stake is never shown on the wrong side of the threshold, 25% or 50%.
- A name means one person or company, whatever its capitals, the width of its gaps or the invisible characters in it. So two people with the same name need something to tell them apart, such as a middle name.
- The form asks about two people, and can combine them, in just these cases. It ignores capitals, accents and apostrophes, and other punctuation only parts words.
  - The names have the same letters and digits in the same order, as with a space left out.
  - One name has at least two words, and all of them are among the other's: "John Smith" and "Smith, John", "Mr John Smith", "John Smith Jr" or "John Smith Jones".
  - Their last words are the same, and one's first word begins the other's: "John Smith" and "J. Smith", or "John A. Smith" and "John B. Smith".
- It spots no other people's names. So "John Smith" stays apart from "Jon Smith", "Smith, J." and "Smith", and "Mr John Smith" from "Dr John Smith".
- When two people are combined, the kept entry's details stand, even if the other's disagree. Its blanks are filled from the other, and a "yes" to political exposure in either stays. Only Undo brings back the rest.
- The form asks about two companies, the business included, when their names have the same letters and digits in the same order, ignoring capitals and accents, and reading a last word "Limited" as "Ltd". It spots nothing else, so a misspelling, or "Top" and "Top Ltd", stays two companies. A person and a company are never asked about.
- "Yes" makes two companies one, with the stakes of both. It keeps the business if that's one of them, else the one with shareholders listed, else the one listed first. If both have shareholders listed, one list has to be removed first.
- Whether two companies are combined by "Yes" or by correcting a name, a half-typed shareholder moves to the one that's kept, or is dropped if that has one too.
- An unanswered question about two names blocks finishing, and either answer settles it. A form that was signed with one unanswered opens as a draft, and has to be signed again.
- The declaration, its printout and the download (`declared_different`) name each pair that was declared to be different, while both are in the form and their names are alike. The answer stays with the two parties if one is renamed. A pair isn't named if one of them is only in the form as a manager who isn't needed.
- Circular ownership is named and blocks finishing, even if it's a company that holds its own shares. Until it's broken, the share that goes round it counts as unexplained, even at a marked company. Where circles overlap, breaking one may bring another to light.
- Finishing also needs the business's name, a shareholder, stakes that can be read and come to at most 100% in each company, someone who has a ground, the details of everyone who has one, the description or job title of each role that's a ground, the exchange of each publicly traded company, and no shareholder or role left half typed.
- An unexplained share doesn't block finishing, even if it's 100%. The declaration says how large it is, where it stops, and whether it could put someone's share over the threshold.
- It also supposes that one person held every unlisted share outside marked companies. If that would give someone new the ground of control, it says that anyone, listed or not, could have it. Otherwise it names each shareholder who has no ground and would gain that one. Whoever the warning about owning covers isn't mentioned again. Both warnings go by the form's own threshold, are printed, and aren't in the download.
- If anyone's share or controlled stake is more than 25% but they have no ground, the People step, the declaration and its printout warn of it, with each such person's name, and both figures where they differ. The download names them too, with their shares (`left_out_by_threshold`). That doesn't block finishing, and their details are neither asked for nor declared.
- The printout has the whole declaration, however long it is and wherever the page is scrolled.
- Any change takes away the signature.
- A half-typed shareholder, role, correction, business name or threshold isn't saved yet, so the browser asks before the page is closed or reloaded.
- The details of someone who no longer has a ground are kept, but aren't declared. A person leaves the form, with their details, once they have neither a holding nor a role.
- An example can be signed, and its printout doesn't say that it's one. Its made-up details stay with a person who is renamed.

## What's proved

The claims are in site/src/rules. These limits apply to all of them:

- **They cover the rules, and hardly any of the page.** That each field and button calls the right rule with what was typed, and all that the page and the printout show, is only tested.
- **Reading and writing text is only tested.** That includes which text reads as which number, which names are the same or alike, what counts as filled in, and how a figure is written, in the download too.
- That no rule panics or runs forever is only tested.

**Shares** (fraction, threshold, stake, percent, trace and ownership.stet)

- Arithmetic on fractions is exact, and so is comparing a share with the threshold. Anyone who owns at least as much as someone who meets the threshold meets it too.
- A stake is accepted just when it reads as more than 0% and at most 100%, and it counts as that number.
- If there's no circle, each holding with a readable stake counts exactly once, and carries exactly that stake of its company's share. Each person and company appears once, with the sum of all its routes. Each company has the exact total of the readable stakes that are listed in it.
- If there's no circle, the holdings alone decide how much of the business reaches each party. Giving, describing or removing a role moves none.
- The people's shares, the publicly traded companies' own shares and the unexplained share come to exactly 100%, unless a company's stakes total over 100%. That holds even with a circle, and in every finished declaration and its download.
- Rounding never moves a figure onto or across a line that it's checked against. That it's checked against the threshold, and a controlled stake against 25% and 50% too, is only tested.

**Publicly traded companies** (structure, ownership and declaration.stet)

- If there's no circle, a mark changes no person's share, controlled stake or grounds. With a circle, that's only tested. The claims below on circles, faulty stakes and the download's holdings cover every listed holding, whatever is marked.
- Each marked company is listed once. If there's no circle, its own share is just what it doesn't pass on, or 0% if it passes on more than it has, and nothing is unexplained there. How that's divided with what goes round a circle is only tested.
- Only a company other than the business can have a mark. Marking it, changing its exchange or removing the mark changes no party, holding, role or other mark.
- Marking a company and then removing the mark leaves the parties, holdings, roles and marks as they were. That the figures then come out the same is only tested.
- Adding a shareholder, changing a stake or a role, and correcting a name leave every mark as it was. Removing a holding leaves the marks of the companies that stay, and combining keeps the mark and exchange that the rules above name.

**Control** (control, ownership and declaration.stet)

- A person is found to control just the companies that the rule gives, even with a circle. Their controlled stake is exactly the sum of the stakes that count.
- Whoever controls the business through the stakes that are listed and can be read has a ground, at every threshold and whatever is marked. A finished declaration has all their details.
- Shares that aren't listed can still hide a controller. The warning about that is only tested, and leaves out a marked company's unlisted shares.

**Circles and finishing** (walk, lookalikes and declaration.stet)

- A circle is reported just when there is one, of any length. Each that's reported is a chain of listed holdings that comes back to its start.
- The open questions are about just the pairs whose names are alike and that haven't been told apart.
- A declaration is finished just when it's signed and has all of these:
  - the names of the business and the signer, and a shareholder
  - no circle, no unreadable stake, and no company whose stakes total over 100%
  - no blank exchange, and no unanswered question about two names
  - someone with a ground, the details of everyone who has one, and the description or job title of each role that's a ground.
- A signature from before control counted stands only if everyone with a ground owns enough, and one from before a marked company's holdings counted only if it has none. That an old form's signature is recognized as one, and that a half-typed shareholder or role holds up signing, are only tested.

**Whose details are given** (declaration.stet)

- The beneficial owners are just the shareholders who meet the form's own threshold. Each person has just the grounds that the rules above give them, and details are needed from just the people with a ground, each once.
- A finished declaration and its download have full details for at least one person.
- In both, everyone whose share or controlled stake is more than 25% has their details given or is named as left out. Those named are just the people over 25% who have no ground.

**The download** (report.stet)

There's a download just when the declaration is finished. It has:

- the names of the business and the signer, the date, the threshold and the unexplained share
- just the people who have a holding or a ground, each with their name, share, controlled stake and grounds
- a person's own details just if they have a ground, and a description or job title just where that role is a ground
- just the marked companies, each with its name, exchange and own share
- each holding once, with its two names and its exact stake, and no other
- just the pairs whose names are alike, leaving out any with a person who has neither a holding nor a ground.

The note on the unexplained share and the words of a description are only tested. So is that the grounds come in the order above, and the marked companies in the order of their sections.

**Changes** (structure and application.stet)

- No two parties have the same name, only a company has shareholders, only a person has a role, and there's at most one manager.
- Adding a shareholder adds just that holding, for the party that has their name or else a new one. Once the stake can be read, it's refused only for a blank name, a name that the other kind of party has, someone who's already listed there, or a company that has gone. Then nothing changes.
- Giving a role adds that role, with its description, and takes none away but the last manager's when a manager is named. If it's refused, nothing changes. It goes to the person who has the name or else a new one, and is refused just for a blank name, a company or someone who has it already. That last sentence is only partly proved, since the claims don't cover how the name is passed on to the rule that adds the role.
- Changing a stake or a description changes just that, and correcting a party changes just that party. Which corrections are refused is only tested.
- Removing a holding also removes the parties that it cuts off from the business, with their details and their lists of shareholders, but anyone who has a role stays. Removing a role removes its person, with their details, just if they're left with neither a holding nor a role. Nothing else is removed.
- Combining two entries hands each holding and role of one to the other, unchanged. A "yes" to political exposure in either stands, and so do the kept entry's date of birth, nationality and address. How its blanks are filled is only tested.
- Any two people can be combined, and a person and a company never. A correction only combines with a party of the name and kind that were asked for. "Yes" keeps the entry that the rules above name, and never takes away the business or a list of shareholders.
- The page never combines two entries without first calling the code that moves a half-typed shareholder (app.stet). What that code does is only tested.
- The rule for edits takes away the signature if anything changes. Only editing, signing, Undo and Redo can save the form (app.stet), and a signature has the date on which it's made (state.stet). The rest of what those four do is only tested, including that editing follows that rule, and that Undo brings back a signature with the form that it was for.

## What's checked as it runs

A saved form is checked as it's read. It's called unreadable if it has a person with shareholders, a holding of a party that isn't there, two holdings or two roles with one id, a role that isn't a person's, two managers, a mark that isn't a company's or is the business's, or a threshold that can't be read. If it has a name twice, the later one gets a "*". A saved signature counts only while its form is complete. But it's no seal: a form that's rewritten by hand in the browser's storage, and is still complete, stays signed.

## What's only tested

Everything else is only tested, including the list of routes, the working behind a controlled stake, whom the unexplained share could put over the threshold or give control, the chart, saving, Undo and all that the page shows. Shares and controlled stakes are compared with slow models on generated structures, and circles with Stet's graph library. The warnings are compared with really listing each person for all the unlisted shares. Downloads are read back for generated forms. Stakes are read, and shares near the threshold written, for generated numbers. The page tests read back figures that were worked out by hand. test/print_pdf.py prints 93 rows of shares through Chromium's own print dialog, and reads the PDF back.

slow/plant_slips.py plants 41 slips, most of kinds that once got past the tests, and checks that a test fails for each. It takes a few minutes, so `stet test` doesn't run it.

## The code

In site/src, rules/ has the rules, with their longer proofs in rules/proofs/, chart/ lays out the chart, and views/ draws the page. state.stet, entries.stet and navigation.stet hold the state.

The page uses Stet's look, data table, zoomable, tabs, combobox, menus, dialog, toasts, avatar, icons and undo. It draws the table's rows itself, since the table would leave out those that aren't in view. It leaves out extra/tree_view, since a company can sit behind several others but needs just one section, and the rows here are fields to type in.
