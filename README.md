# Who Owns This Company

A form that tells a payment provider which people stand behind a business. It follows ownership through any number of holding companies, and asks for details from each person who owns enough or controls it, or else from a senior manager. It runs in the browser, saves there, and sends nothing anywhere.

It's written in Stet, whose pages are experimental. It has only been tried in Chromium.

    stet run --watch    # serves the page, and needs Node 22.15 or later
    stet test           # runs the tests, some of them in Chromium
    stet prove          # proves the claims
    stet release        # writes the site to site/dist

## Using it

The page opens on an example, and the Examples menu has two more. Press **Start your own** for a blank form.

1. **Shareholders.** List who holds the shares. Each company opens a section for its own, where it can be marked as publicly traded instead. A stake can be `25%`, `1/3`, `33 1/3` or `250 of 1,000`, and a bare number is a percentage. The chart follows along, and pointing at someone in it picks out their routes.
2. **People.** Each person who has a ground gets one section for their details, with their grounds and the sums behind them, headed "What they own" and "What they control". Name anyone who controls the business by other means here, and a senior manager if one is needed. The threshold starts at "more than 25%". It can be anything from 0% to 100%, and can include the line itself.
3. **Declaration.** Read the chart, the shares and what's unexplained, and answer any question about similar names. Then sign, and print it or download it as JSON.

## Whose details are needed

There are four grounds. The People step, the declaration and its printout give each in words, and the download lists them under these names, in this order.

- **`ownership`.** Their share meets the threshold. Someone with no holding never does, even at "at least 0%".
- **`control`.** Their controlled stake is above zero and meets the threshold, or is more than half. A person controls a company when their own stakes in it, and those of the companies that they control, come to more than half. These count in full, unmultiplied. Exactly half isn't control, and a circle can't create it. The controlled stake is that same sum for the business, so a large enough direct holding is both of these grounds.
- **`other_control`.** They're named as controlling the business by other means, with a description of how. Any number of people can be.
- **`senior_manager`.** They're named as the senior manager, with a job title, and nobody has another ground. Finishing then needs one. At other times the entry and its details are kept, and can be removed, but aren't asked for or declared.

The last two are roles.

- A role can go to a shareholder or to someone new, but not to a company, so someone who has one can't be corrected to a company. The rules on names below apply, even to a manager who isn't needed.
- Naming another manager replaces the first. Nobody can be named twice for control by other means, but combining two people keeps the roles of both, with each description.
- Someone with no holding isn't in the chart or the table of shares. Those two mark each shareholder who has `control` or `other_control`.
- Control and roles change nobody's share, nor the unexplained share.
- The companies that are shown behind a controlled stake are those that lead to it, each with all the stakes in it that count for that person.
- In the download, each person has `controlled_stake` and `grounds`. `control_description` and `job_title` are there just when their ground is, and two descriptions are joined by "; ". Someone with a ground and no holding has the share "0".
- A form that was signed before control counted stays signed only if it's still complete, and declares the details of the same people. Otherwise it opens as a draft.

## Publicly traded companies

Any company but the business can be marked as publicly traded, with the name of its exchange. The chain ends there: all of the business that reaches it is its own share, and none of that is unexplained. It's never a beneficial owner, and is asked for no details.

- The chart marks it, the bar and the table give it a part after the people, and the declaration and its printout name it with its exchange and its share. The download lists each under `publicly_traded`, with `name`, `exchange` and `share`, in the order of their sections.
- A blank exchange holds up signing.
- In a finished declaration, the people's shares, these companies' shares and the unexplained share come to exactly 100%.
- Marking a company and then removing the mark leaves every figure as it was.
- The mark stays when the company's name is corrected, and leaves the form with the company. A marked company can't be corrected to a person.
- Combining two companies keeps a mark that either has, unless the one that's kept is the business. The kept one's exchange stands, and a blank one is filled from the other.
- Forms that were saved before there were marks open with none, and signed ones stay signed.

The ticket doesn't say what becomes of shareholders who are already listed in a company when it's marked. These rules are the programmer's choice, for the owner to confirm.

- They're set aside, with all that's behind them: kept, but neither shown, counted nor declared until the mark is removed. The other rules here take no account of those holdings. The section says how many there are. Their other holdings and their roles still count, and a half-typed shareholder is dropped.
- So a circle, an unreadable stake, a total over 100% or a blank exchange doesn't block finishing while it's set aside. A question about two names still does, and a "No" isn't declared if either party is set aside.
- **A mark never hides someone who controls the business.** If a person's controlled stake is more than half only when what's set aside is counted, then it's counted for that stake, and they keep the ground `control`, with its working. Their share still ends at the mark. Any other controlled stake ends there too.

## Its other rules

- Stakes are exact fractions. They're multiplied along each chain, and a person's routes are added up.
- A point in a stake is a decimal mark, so "1.500" is 1.5%, and not 1,500 shares. "97 133/211%" is refused, though the page can show it, since it looks like a count of shares ("206/211" works). A stake has no limit on length, and one of 1,500 digits stalls the page for over ten seconds.
- A rounded figure is marked "≈", and takes more places if two would show it on the wrong side of the threshold, or, in the warning below, of 25%. A controlled stake is never shown on the wrong side of the threshold, 25% or 50%.
- A name means one person or company, whatever its capitals, the width of its gaps or the invisible characters in it. So two people with the same name need something to tell them apart, such as a middle name. The form asks about people's names that are nearly the same, as with a space left out or a Turkish or Greek name in capitals, and can combine them.
- When two people are combined, the kept entry's details stand, even if the other's disagree. Its blanks are filled from the other, and a "yes" to political exposure in either stays. Only Undo brings back the rest.
- The form asks about two companies, the business included, when their names have the same letters and digits in the same order, ignoring capitals and accents, and reading a last word "Limited" as "Ltd". It spots nothing else, so a misspelling, or "Top" and "Top Ltd", stays two companies. A person and a company are never asked about.
- "Yes" makes two companies one, with the stakes of both. It keeps the business if that's one of them, else the one with shareholders listed, else the one listed first. If both have shareholders listed, one list has to be removed first. A half-typed shareholder moves to the company that's kept, or is dropped if that has one too.
- An unanswered question about two names blocks finishing, and either answer settles it. A form that was signed with one unanswered opens as a draft, and has to be signed again.
- The declaration, its printout and the download (`declared_different`) name each pair that was declared to be different, while both are in the form and their names are alike. The answer stays with the two parties if one is renamed. A pair isn't named if one of them is only in the form as a manager who isn't needed.
- Circular ownership is named and blocks finishing, even if it's a company that holds its own shares, unless a mark ends the chain first. Until it's broken, the share that goes round it counts as unexplained. Where circles overlap, breaking one may bring another to light.
- Finishing also needs the business's name, a shareholder, stakes that can be read and come to at most 100% in each company, someone who has a ground, the details of everyone who has one, the description or job title of each role that's a ground, the exchange of each publicly traded company, and no shareholder or role left half typed.
- An unexplained share doesn't block finishing, even if it's 100%. The declaration says how large it is, where it stops, and whether it could put someone over the threshold.
- If anyone's share or controlled stake is more than 25% but they have no ground, the People step, the declaration and its printout warn of it, with each such person's name, and both figures where they differ. The download names them too, with their shares (`left_out_by_threshold`). That doesn't block finishing, and their details are neither asked for nor declared.
- Any change takes away the signature.
- A half-typed shareholder, role, correction, business name or threshold isn't saved yet, so the browser asks before the page is closed or reloaded.
- The details of someone who no longer has a ground are kept, but aren't declared. A person leaves the form, with their details, once they have neither a holding nor a role.
- An example can be signed, and its printout doesn't say that it's one. Its made-up details stay with a person who is renamed.

## What's proved

The claims are in site/src/rules, and hold for each call that returns. That no call panics or runs forever is only tested. Under **Shares**, **Circles and finishing** and **Whose details are given**, the holdings and companies are those that no mark has set aside.

**Shares**

- Adding, subtracting, multiplying and comparing fractions is exact, and so is comparing a share with the threshold. Anyone who owns at least as much as someone who meets the threshold meets it too (fraction.stet, threshold.stet).
- Each holding that's followed carries exactly its stake of its company's share, with no remainder dropped, and each party's share is the sum of what reaches it. What ends up with all the parties comes to exactly the whole business (trace.stet).
- If there's no circle, each holding with a readable stake is followed exactly once. Each person appears once, with all that reaches them. Each company appears once, with all that reaches it and the exact total of the readable stakes that are listed in it (ownership.stet).
- If there's no circle, the holdings and the marks alone decide how much reaches each party and how much stops there (ownership.stet). Giving, describing and removing a role leave both as they were (structure.stet), so none moves a share.
- The people's shares, the publicly traded companies' shares and the unexplained share come to exactly 100%, unless a company's stakes total over 100%. That holds even with a circle, and in every finished declaration (ownership.stet, declaration.stet). The download has those same figures, and anyone whom it leaves out has no share (report.stet, ownership.stet).
- A stake is accepted just when it reads as more than 0% and at most 100%, and it counts as the number that it reads as (stake.stet). Which text reads as which number is only tested, for the threshold too.
- The number that a share is rounded to is on the same side of each line that it's checked against (percent.stet). That the threshold is one of those lines, as 25% and 50% are for a controlled stake, and the writing of the digits, are only tested.

**Publicly traded companies**

- The holdings that count are just those that can be reached from the business without going past a mark. Nothing is unexplained at a marked company, and each that's reached is listed once, with all that reaches it (structure.stet, ownership.stet).
- Only a company other than the business has a mark. Marking it, changing its exchange and removing the mark change nothing else, and marking and then unmarking gives back an equal structure, from which every figure is worked out (structure.stet). That the figures then come out the same, and that the page's checkbox calls these rules, are only tested.
- Adding a shareholder, changing a stake or a role, and correcting a name leave every mark as it was. Removing a holding leaves the marks of the companies that stay, and combining keeps the mark and exchange that the rules above name (structure.stet).
- The download has just the marked companies that are reached, each with its name, exchange and share, in the order of the list that the sections are drawn from (report.stet).

**Control**

- The companies that a person is found to control are just those that the rule gives, even with a circle, and their controlled stake is exactly the sum of the stakes that count (control.stet, ownership.stet). Those that a mark has set aside count just when it would otherwise hide a majority in the business. The working that's shown for it is only tested.
- Whoever controls the business through shares has a ground, at every threshold and whatever is marked, and a finished declaration has all their details (declaration.stet).

**Circles and finishing**

- A circle is reported just when there is one, of any length. Each that's reported is a chain of listed holdings that comes back to its start (walk.stet). The sentence that names it is only tested.
- A declaration is finished just when it's signed, has the names of the business and the signer, and has a shareholder, no circle, no unreadable stake, no company whose stakes total over 100%, no blank exchange, no unanswered question about two names, someone with a ground, nobody with a ground and a detail missing, and no blank description or job title for a role that's a ground. An older signature also needs everyone with a ground to own enough (declaration.stet). What counts as filled in, the wording of what's left to do, that a half-typed shareholder or role holds up signing, and that an old form's signature is read as an older one are only tested.
- The open questions are about just the pairs whose names are alike and that haven't been told apart (lookalikes.stet, declaration.stet). Which names are alike, and that the page shows each question, are only tested.

**Whose details are given**

- A declaration uses its form's own threshold. Its beneficial owners are just the shareholders who meet it, each once. Each person has just the grounds that the rules above give them, and those whose details are asked for are just the people with a ground, each once (declaration.stet).
- A finished declaration and its download have full details for at least one person (declaration.stet, report.stet).
- In a finished declaration and its download, everyone whose share or controlled stake is more than 25% has their details given or is named as left out. Those named are just the people over 25% who have no ground (declaration.stet, report.stet). That the page and the printout show this warning, and the pairs that were told apart, is only tested.
- There's a download just when the declaration is finished. It has the names of the business and the signer, that threshold, the unexplained share, and just the people who have a holding or a ground, each with their name, share, controlled stake and grounds. It has a person's own details if they have a ground, and none of theirs otherwise, and a description or job title just where that's a ground. It names each pair whose names are alike, unless one is a person with neither a holding nor a ground or a company that's set aside, and no other pair. It has every holding that was listed and isn't set aside, once, with its two names and its exact stake, and no other (report.stet). Its other fields, the order of the grounds, the words of a description and the writing of a ratio are only tested. So is that the page and the printout show details only for those with a ground.

**Changes**

- No two parties have the same name, only a company has shareholders, only a person has a role, and there's at most one manager (structure.stet). Which spellings count as the same is only tested, with Unicode's spaces and invisible characters.
- Adding a shareholder adds just that holding, for the party that has their name or else a new one. It's refused only for a blank name, a name that the other kind of party has, someone who's already listed there, or a company that has gone, and then nothing changes.
- Giving a role adds just that role, for the person who has the name or else a new one. It's refused for a blank name, a company's name or someone who has it already, and then nothing changes. Nobody else loses a role by it, apart from a manager when another is named (structure.stet, application.stet). That the new manager is then accepted is only tested.
- Changing a stake or a description changes just that, and correcting a party changes just that party. Which corrections are refused is only tested.
- Removing a holding removes it, the parties without a role that it cuts off from the business, the holdings in them and their details. Removing a role removes its person, and their details, just if that leaves them with neither a holding nor a role. Everyone else keeps their other holdings and roles, and each other person their details. That the page's buttons call the rules for removing and combining is only tested.
- Combining two entries hands each holding and role of one to the other, with its stake or description as it was, and a "yes" to political exposure in either stands. The kept entry's date of birth, nationality and address stay, where they were filled in. Any two people can be combined, and a person and a company never. A correction only combines with a party of the name and the kind that were asked for. A "Yes" keeps the entry that the rules above name, and never takes away the business or a list of shareholders. How the blanks are filled is only tested.
- An edit that changes anything takes away the signature (application.stet). That the edit is then made, and that a refused one saves nothing, are only tested. The compiler checks that only four functions save the form: those for an edit, signing, Undo and Redo (app.stet). A signature has the date that's read as it's made (state.stet). The rest of what those four do is only tested, including that the first calls this rule and that Undo brings back a signature with the form that it was for.

## What's checked as it runs

A saved form is checked as it's read. It's called unreadable if it has a person with shareholders, a holding of a party that isn't there, two holdings or two roles with one id, a role that isn't a person's, two managers, a mark that isn't a company's or is the business's, or a threshold that can't be read. If it has a name twice, the later one gets a "*". A saved signature counts only while its form is complete. But it's no seal: a form that's rewritten by hand in the browser's storage, and is still complete, stays signed.

## What's only tested

Everything else is only tested, including the list of routes, whom the unexplained share could put over the threshold, the chart, saving, Undo and all that the page shows. Shares and controlled stakes are compared with slow models on generated structures, and circles with Stet's graph library. Downloads are read back for generated forms. Stakes are read, and shares near the threshold written, for generated numbers. The page tests read back figures that were worked out by hand.

slow/plant_slips.py plants 35 slips, most of kinds that once got past the tests, and checks that a test fails for each. It takes a few minutes, so `stet test` doesn't run it.

## The code

In site/src, rules/ has the rules, with their longer proofs in rules/proofs/, chart/ lays out the chart, and views/ draws the page. state.stet, entries.stet and navigation.stet hold the state.

The page uses Stet's look, data table, zoomable, tabs, combobox, menus, dialog, toasts, avatar, icons and undo. It leaves out extra/tree_view, since a company can sit behind several others but needs just one section, and the rows here are fields to type in.
