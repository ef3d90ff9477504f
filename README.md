# Who Owns This Company

This is a form that tells a payment provider which people stand behind a business. The applicant lists the shareholders, and the form follows them through any number of holding companies. It then asks for the details of each person who owns enough of the business or controls it, or else of a senior manager. The result is a signed declaration, which can be printed or downloaded.

The form runs in the browser, saves its work there, and sends nothing anywhere.

## Running it

You need Stet, and Node 22.15 or later. Run this command in the project's folder, and then open http://127.0.0.1:8080.

    stet run --watch

To publish the page, run `stet release`, which writes it to site/dist. Stet's pages are experimental, and this one has only been tried in Chromium.

## An example

The page opens on a made-up business, and the Examples menu has two more. To enter a small bakery instead, press **Start your own**.

**1. List the shareholders.** Type "Bakery" as the name of the business, and press Enter. For each row below, press **Add a person** or **Add a company** in the section that it names, and type the name and the stake. Then press **Add**, and **Done** if the entry stays open. Adding Mill opens a section for Mill's own shareholders.

| Section | Kind | Name | Stake |
|-|-|-|-|
| Bakery | person | Ann Lee | 15% |
| Bakery | person | Bo Wu | 25% |
| Bakery | company | Mill | 60% |
| Mill | person | Ann Lee | 1/2 |
| Mill | person | Cy Diaz | 400 of 1,000 |

The chart and the table follow along, and end with these shares.

| Owner | Share | Why |
|-|-|-|
| Ann Lee | 45% | She has 15% directly, and half of Mill's 60%. |
| Bo Wu | 25% | He holds it directly. |
| Cy Diaz | 24% | He has 40% of Mill's 60%. |
| Unexplained | 6% | Nobody is listed for the last 10% of Mill. |

**2. Give the details.** Press **Next: People**. The threshold is "more than 25%", so only Ann is asked for details, and Bo just misses it. Enter March 9, 1960 as her date of birth, "Irish" as her nationality and "1 Quay Street" as her address. Answer **No** to whether she's politically exposed.

**3. Sign.** Press **Next: Declaration**. It says where the 6% stops, and warns: "If it were theirs, Bo Wu or Cy Diaz would own more than 25%." That doesn't stop you. Type "Ann Lee" as your full name, and press **Sign and finish** and then **Download as JSON**. You get this file, with more line breaks and your own date of signing.

```json
{
  "business": "Bakery", "signed_by": "Ann Lee", "signed_on": "2027-03-01",
  "threshold": "1/4", "threshold_rule": "more_than",
  "people": [
    { "name": "Ann Lee", "share": "9/20", "controlled_stake": "3/20", "grounds": ["ownership"],
      "details": { "born": "1960-03-09", "nationality": "Irish", "address": "1 Quay Street",
        "is_politically_exposed": false } },
    { "name": "Bo Wu", "share": "1/4", "controlled_stake": "1/4", "grounds": [] },
    { "name": "Cy Diaz", "share": "6/25", "controlled_stake": "0", "grounds": [] }
  ],
  "publicly_traded": [], "left_out_by_threshold": [], "declared_different": [],
  "unexplained": "3/50", "note_on_unexplained": "",
  "holdings": [
    { "owner": "Ann Lee", "stake": "3/20", "company": "Bakery" },
    { "owner": "Bo Wu", "stake": "1/4", "company": "Bakery" },
    { "owner": "Mill", "stake": "3/5", "company": "Bakery" },
    { "owner": "Ann Lee", "stake": "1/2", "company": "Mill" },
    { "owner": "Cy Diaz", "stake": "2/5", "company": "Mill" }
  ]
}
```

Ann's controlled stake is only her own 15%, since exactly half of Mill isn't control of it.

## What you can rely on

The sums and the decisions are proved. Every circle of ownership blocks finishing, and without one the shares are exact, so rounding moves nobody across the threshold. A finished declaration has the details of everyone whom the rules ask for, its shares come to exactly 100%, and its download has the same people and holdings.

The page itself is only tested, which means its fields and buttons, the chart, the printout, saving and Undo. So are reading what's typed, writing figures, spotting similar names and the warnings about unexplained shares. [What's proved](#whats-proved) has the detail.

## The rules

### Stakes and shares

- A stake can be `25%`, `1/3`, `33 1/3` or `250 of 1,000`, and a bare number is a percentage. A point is a decimal point, so "1.500" is 1.5%, and not 1,500 shares. "97 133/211%" is refused, though the page can show it, since it looks like a count of shares ("206/211" works).
- Stakes are exact fractions. They're multiplied along each chain, and a person's routes are added up. Pointing at someone in the chart picks out their routes.
- A rounded figure starts with "≈". It takes more places if two would show it on the wrong side of the threshold, or of 25% where someone is named as left out. A controlled stake is never shown on the wrong side of the threshold, 25% or 50%.
- Circular ownership is named, even if it's a company that holds its own shares. Until it's broken, the share that goes round it counts as unexplained, even at a publicly traded company. Where circles overlap, breaking one may bring another to light.

### Whose details are needed

The threshold starts at "more than 25%". It can be anything from 0% to 100%, and can include the line itself.

Details are needed from each person who has one of four *grounds*. The People step, the declaration and its printout give each ground in words, and the download lists them under these names, in this order.

- **`ownership`.** Their share meets the threshold. Someone with no holding never does, even at "at least 0%".
- **`control`.** Their controlled stake is above zero and meets the threshold, or is more than half. A person controls a company when their own stakes in it, and those of the companies that they control, come to more than half. These count in full, unmultiplied. Exactly half isn't control, and a circle can't create it. The controlled stake is that same sum for the business, so a large enough direct holding is both of these grounds.
- **`other_control`.** They're named as controlling the business by other means, with a description of how. Any number of people can be.
- **`senior_manager`.** They're named as the senior manager, with a job title, and nobody has another ground. At other times the entry is kept, and can be removed, but isn't asked for or declared.

Each such person gets one section on the People step, with the sums behind their grounds under "What they own" and "What they control". The companies that are shown behind a controlled stake are those that lead to it, each with all the stakes in it that count for that person. The chart and the table of shares show only people who have a holding, with a "Control" badge on those who have `control` or `other_control`.

The details of someone who no longer has a ground are kept, but aren't declared. A person leaves the form, with their details, once they have neither a holding nor a role.

### Roles

Controlling the business by other means and being its senior manager are *roles*, which are given on the People step.

- A role can go to a shareholder or to someone new, but not to a company, so someone who has one can't be corrected to a company.
- Naming another manager replaces the first. Nobody can be named twice for control by other means.
- Control and roles change nobody's share, nor the unexplained share.

### Publicly traded companies

Any company but the business can be *marked* as publicly traded in its section, with the name of its exchange. Whatever it doesn't pass on to its listed shareholders is then its own share, even if that's 0%, and isn't unexplained. It's never a beneficial owner, and is asked for no details.

- A mark changes no person's share, controlled stake or grounds, and hides no holding, circle or faulty stake. Every listed holding is shown, checked and declared. Marking a company and then removing the mark leaves every figure as it was.
- Its section demands no shareholders, but they can be added, changed and removed there. Marking drops nothing that's half typed.
- The chart gives it a badge, with all that reaches it in its box, as for any company, and draws no "Not listed" box above it. The bar and the table give its own share a part after the people, and the declaration and its printout name it with that share and its exchange.
- The mark stays when the company's name is corrected, and leaves the form with the company. A marked company can't be corrected to a person.

### Names

These rules apply to everyone in the form, even a manager who isn't needed.

- A name means one person or company, whatever its capitals, the width of its gaps or the invisible characters in it. So two people with the same name need something to tell them apart, such as a middle name.
- The form asks whether two people are the same in just these cases. It ignores capitals, accents and apostrophes, and other punctuation only parts words.
  - The names have the same letters and digits in the same order, as with a space left out.
  - One name has at least two words, and all of them are among the other's: "John Smith" and "Smith, John", "Mr John Smith", "John Smith Jr" or "John Smith Jones".
  - Their last words are the same, and one's first word begins the other's: "John Smith" and "J. Smith", or "John A. Smith" and "John B. Smith".
- So "John Smith" stays apart from "Jon Smith", "Smith, J." and "Smith", and "Mr John Smith" from "Dr John Smith".
- The form asks about two companies, the business included, when their names have the same letters and digits in the same order, ignoring capitals and accents, and reading a last word "Limited" as "Ltd". It spots nothing else, so a misspelling, or "Top" and "Top Ltd", stays two companies. A person and a company are never asked about.
- Either answer settles the question. "Yes" combines the two. After "No", the declaration, its printout and the download name them as different, while both are in the form and their names are alike. The answer stays with the two if one is renamed. A pair isn't named if one of them is only in the form as a manager who isn't needed.

### Combining two entries

Two entries become one by a "Yes" to that question, or by correcting one's name to the other's. The one that's kept has the stakes and the roles of both, with each description.

- "Yes" keeps the business if that's one of them, else the one with shareholders listed, else the one listed first. If both have shareholders listed, one list has to be removed first.
- The kept person's details stand, even if the other's disagree. Their blanks are filled from the other, and a "yes" to political exposure in either stays. Only Undo brings back the rest.
- A mark on either company stays, unless the one that's kept is the business. The kept one's exchange stands, and a blank one is filled from the other.
- A half-typed shareholder moves to the company that's kept, or is dropped if that has one too.

### Warnings

None of these blocks finishing, even if the unexplained share is 100%. All of them are printed.

- The declaration says how large the unexplained share is, where it stops, and whether it could put someone's share over the threshold.
- It also supposes that one person held every unlisted share outside marked companies. If that would give someone new the ground of control, it says that anyone, listed or not, could have it. Otherwise it names each shareholder who has no ground and would gain that one. Whoever the warning about owning covers isn't mentioned again. Both warnings go by the form's own threshold, and neither is in the download.
- Anyone who has no ground, but whose share or controlled stake is more than 25%, is named as left out, on the People step and in the declaration. Both figures are given where they differ. Their details are neither asked for nor declared.

### Finishing

A declaration is finished once it's signed, and any change takes away the signature. Signing needs all of these:

- the names of the business and the signer, and a shareholder
- no circle, and stakes that can be read and come to at most 100% in each company
- the exchange of each publicly traded company
- an answer to each question about two names
- someone who has a ground, which takes a senior manager if nobody else has one
- the details of everyone who has a ground, and the description or job title of each role that's a ground
- no shareholder or role left half typed.

An example can be signed, and its printout doesn't say that it's one. Its made-up details stay with a person who is renamed.

### The printout and the download

The printout has the whole declaration, however long it is and wherever the page is scrolled. The download is laid out as in the example, and has these parts.

- `people` gives each person's `share`, `controlled_stake` and `grounds`. `control_description` and `job_title` are there just when their ground is, and two descriptions are joined by "; ". Someone with a ground and no holding has the share "0".
- `publicly_traded` gives each marked company's `name`, `exchange` and own `share`, in the order of their sections. Those shares, the people's and the unexplained share come to exactly 100%.
- `left_out_by_threshold` names those who are left out, with their shares, and `declared_different` names the pairs that were said to be different.

### Saved forms

- A half-typed shareholder, role, correction, business name or threshold isn't saved yet, so the browser asks before the page is closed or reloaded.
- A saved form is checked as it's read. It's called unreadable if it has a person with shareholders, a holding of a party that isn't there, two holdings or two roles with one id, a role that isn't a person's, two managers, a mark that isn't a company's or is the business's, or a threshold that can't be read. If it has a name twice, the later one gets a "*". A form from before there were marks opens with none.
- A signed form stays signed unless one of these is true. It then opens as a draft, and has to be signed again.
  - It isn't complete by today's rules, as when a question about two names is unanswered.
  - It was signed before control counted, and now declares the details of different people.
  - It was signed when the holdings in a marked company didn't count, and has such a holding.
- A signature is no seal. A form that's rewritten by hand in the browser's storage, and is still complete, stays signed.

## Known limits

- Undo holds 200 steps, and an edit in another tab clears it, whatever "Replace this form?" promises.
- The chart is printed faded while the pointer rests on a box, and can stay faded on the screen if that box goes away.
- A click on "Next: Declaration" is missed if a threshold that was just typed adds a section.
- A half-typed shareholder is lost if another tab combines their company into another.
- A stake has no limit on length, and one of 1,500 digits stalls the page for over ten seconds.

## What's proved

The claims are in site/src/rules, where declaration.stet includes its parts in declaration/. These limits apply to all of them:

- **They cover the rules, and hardly any of the page.** That each field and button calls the right rule with what was typed, and all that the page and the printout show, is only tested.
- **Reading and writing text is only tested.** That includes which text reads as which number, which names are the same or alike, what counts as filled in, and how a figure is written, in the download too.
- That no rule panics or runs forever is only tested.

**Shares** (fraction, threshold, stake, percent, trace and ownership.stet)

- Arithmetic on fractions is exact, and so is comparing a share with the threshold. Anyone who owns at least as much as someone who meets the threshold meets it too.
- A stake is accepted just when it reads as more than 0% and at most 100%, and it counts as that number.
- If there's no circle, each holding with a readable stake counts exactly once, and carries exactly that stake of its company's share. Each person and company appears once, with the sum of all its routes. Each company has the exact total of the readable stakes that are listed in it.
- If there's no circle, the holdings alone decide how much of the business reaches each party. Giving, describing or removing a role moves none.
- The people's shares, the publicly traded companies' own shares and the unexplained share come to exactly 100%, unless a company's stakes total over 100%. That holds even with a circle, and in every finished declaration and its download.
- Rounding never moves a figure onto or across a line that it's checked against. That it's checked against the threshold, and a controlled stake against 25% and 50% too, is only tested.

**Publicly traded companies** (structure, ownership and declaration.stet)

- If there's no circle, a mark changes no person's share, controlled stake or grounds. With a circle, that's only tested. The claims below on circles, faulty stakes and the download's holdings cover every listed holding, whatever is marked.
- Each marked company is listed once. If there's no circle, its own share is just what it doesn't pass on, or 0% if it passes on more than it has, and nothing is unexplained there. How that's divided with what goes round a circle is only tested.
- Only a company other than the business can have a mark. Marking it, changing its exchange or removing the mark changes no party, holding, role or other mark.
- Marking a company and then removing the mark leaves the parties, holdings, roles and marks as they were. That the figures then come out the same is only tested.
- Adding a shareholder, changing a stake or a role, and correcting a name leave every mark as it was. Removing a holding leaves the marks of the companies that stay, and combining keeps the mark and exchange that the rules above name.

**Control** (control, ownership and declaration.stet)

- A person is found to control just the companies that the rule gives, even with a circle. Their controlled stake is exactly the sum of the stakes that count.
- Whoever controls the business through the stakes that are listed and can be read has a ground, at every threshold and whatever is marked. A finished declaration has all their details.
- Shares that aren't listed can still hide a controller. The warning about that is only tested, and leaves out a marked company's unlisted shares.

**Circles and finishing** (walk, lookalikes, signature and declaration.stet)

- A circle is reported just when there is one, of any length. Each that's reported is a chain of listed holdings that comes back to its start.
- The open questions are about just the pairs whose names are alike and that haven't been told apart.
- A declaration is finished just when it's signed, has all that's listed under [Finishing](#finishing), and has a signature that still stands by the rule under [Saved forms](#saved-forms). Two parts of that are only tested: that a half-typed shareholder or role holds up signing, and that an old form's signature is recognized as one.

**Whose details are given** (declaration.stet)

- The beneficial owners are just the shareholders who meet the form's own threshold. Each person has just the grounds that the rules above give them, and details are needed from just the people with a ground, each once.
- A finished declaration and its download have full details for at least one person.
- In both, everyone whose share or controlled stake is more than 25% has their details given or is named as left out. Those named are just the people over 25% who have no ground.

**The download** (report.stet)

There's a download just when the declaration is finished. It has:

- the names of the business and the signer, the date, the threshold and the unexplained share
- just the people who have a holding or a ground, each with their name, share, controlled stake and grounds
- a person's own details just if they have a ground, and a description or job title just where that role is a ground
- just the marked companies, each with its name, exchange and own share
- each holding once, with its two names and its exact stake, and no other
- just the pairs whose names are alike, leaving out any with a person who has neither a holding nor a ground.

The note on the unexplained share and the words of a description are only tested. So is that the grounds come in the order above, and the marked companies in the order of their sections.

**Changes** (structure and application.stet)

- No two parties have the same name, only a company has shareholders, only a person has a role, and there's at most one manager.
- Adding a shareholder adds just that holding, for the party that has their name or else a new one. Once the stake can be read, it's refused only for a blank name, a name that the other kind of party has, someone who's already listed there, or a company that has gone. Then nothing changes.
- Giving a role adds that role, with its description, and takes none away but the last manager's when a manager is named. If it's refused, nothing changes. It goes to the person who has the name or else a new one, and is refused just for a blank name, a company or someone who has it already. That last sentence is only partly proved, since the claims don't cover how the name is passed on to the rule that adds the role.
- Changing a stake or a description changes just that, and correcting a party changes just that party. Which corrections are refused is only tested.
- Removing a holding also removes the parties that it cuts off from the business, with their details and their lists of shareholders, but anyone who has a role stays. Removing a role removes its person, with their details, just if they're left with neither a holding nor a role. Nothing else is removed.
- Combining two entries hands each holding and role of one to the other, unchanged. A "yes" to political exposure in either stands, and so do the kept entry's date of birth, nationality and address. How its blanks are filled is only tested.
- Any two people can be combined, and a person and a company never. A correction only combines with a party of the name and kind that were asked for. "Yes" keeps the entry that the rules above name, and never takes away the business or a list of shareholders.
- The page never combines two entries without first calling the code that moves a half-typed shareholder (app.stet). What that code does is only tested.
- The rule for edits takes away the signature if anything changes. Only editing, signing, Undo and Redo can save the form (app.stet), and a signature has the date on which it's made (state.stet). The rest of what those four do is only tested, including that editing follows that rule, and that Undo brings back a signature with the form that it was for.

## What's only tested

Everything else is only tested, including the list of routes, the working behind a controlled stake, whom the unexplained share could put over the threshold or give control, the chart, saving, Undo and all that the page shows. Shares and controlled stakes are compared with slow models on generated structures, and circles with Stet's graph library. The warnings are compared with really listing each person for all the unlisted shares. Downloads are read back for generated forms. Stakes are read, and shares near the threshold written, for generated numbers. The page tests read back figures that were worked out by hand, and one follows the example above. test/print_pdf.py prints 93 rows of shares through Chromium's own print dialog, and reads the PDF back.

slow/plant_slips.py plants 41 slips, most of kinds that once got past the tests, and checks that a test fails for each. It takes a few minutes, so `stet test` doesn't run it.

## The code

    stet test           # runs the tests, some of them in Chromium
    stet test --scripts # also prints a long declaration to a PDF, and reads it back
    stet prove          # proves the claims

The code is in site/src.

- rules/ has the rules, with their longer proofs in rules/proofs/. What the applicant entered is in application.stet, the shares that it comes to are in ownership.stet, and what's declared is in declaration.stet. warnings.stet, signature.stet and report.stet, which writes the download, work from that declaration.
- state.stet holds the saved form, entries.stet what's being typed in, and navigation.stet the step that's showing.
- chart/ lays out the chart, and views/ draws the page.
- The tests share two files of helpers: rules/listing.tests builds structures, and steps.tests works the page.

The page uses Stet's look, data table, zoomable, tabs, combobox, menus, dialog, toasts, avatar, icons and undo. It draws the table's rows itself, since the table would leave out those that aren't in view. It leaves out extra/tree_view, since a company can sit behind several others but needs just one section, and the rows here are fields to type in.
