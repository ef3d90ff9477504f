# Reviews

## 2027-01-08, of 590517b

I tried the built page in Chromium, with real keys and clicks: the ticket's first two cases, marks over circles, faults and similar names, odd stakes and names, double clicks, Undo, two tabs, far time zones, full and cut-short storage, and PDFs. On 500 generated forms with marks and roles, a separate model agreed with all 466 downloads and all 34 circles. A ladder of 40 layers was quick, and with 500 shareholders a keystroke took about 0.6 s.

Below, the business is Shop and the threshold is "more than 25%".

### Bugs

**1. A faulty list behind a mark still decides who's declared to control the business, and nothing warns of it.**

- Input: Shop is held by Top 60% and Cy Diaz 40%. Top is held by Ann Lee 60% and Bo Wu 60%, so the form says that its stakes add up to 120%. Mark Top, with "Nasdaq", fill in the details and sign.
- Right answer: figures from that list aren't declared, or else its fault is shown and blocks signing. Two people can't each hold most of one company.
- It did: the warning went, and the form was signed. The declaration says that Ann and Bo each control Top and 60% of Shop, beside Cy's 40%. The download has "3/5", "3/5" and "2/5", and none of Top's holdings to check them by. With Mid in Bo's place, and Ann holding all of Mid, the signed declaration reads "60% directly + 60% through Mid = 120%".
- It fails the other way too. List only Ann in Top, change her stake to "900 of 1.000", which can't be read, and mark Top. The error goes, and the form can be signed with no word of her, though README.md says that a mark never hides someone who controls the business.

**2. Combining two companies by correcting a name loses a half-typed shareholder.** This one is small.

- Input: Shop is held by Top 40%, Tpo 20% and Cy Diaz 40%, with his details. Under Tpo, type the person "Ann Lee" and "100", and don't press Add. Correct Tpo's name to "Top", and press Combine.
- Right answer: the typing moves to Top and holds up signing, as it does when "Yes" combines two companies.
- It did: the typing vanished without a word, and the form was "Ready to sign" without Ann, who would own 60%. Undo doesn't bring it back.

### For the owner to decide

1. **Should the declaration warn when the unexplained share could hide whoever controls the business?** Shop is held by Top 60% and Cy Diaz 40%, Top by Mid 60% and Cy 40%, and Mid by Cy 40%. It's signed with 21.6% unexplained and no warning, yet whoever has the rest of Mid controls Shop with 60%. The warning goes by ownership alone, though the declaration's threshold is "whether owned or controlled".
2. **Should the provider be told that a mark has set holdings aside?** Ann Lee holds all of Top, which holds 50% of Shop. Once Top is marked, neither the declaration nor the download has any trace of her, even as left out. A circle through Top and Shop also stops blocking. Combining an unmarked company with a marked one sets its owners aside too, and the question doesn't say so.
3. **Should a marked company with a majority be asked who controls it?** If Top holds 60%, its controller is declared if they were listed before it was marked, and is never asked for if it was marked first.
4. **Should names that are set aside still block signing?** With "Top Ltd" and "Top Ltd." both behind a mark, and shareholders in each, "Yes" says to remove one of two lists that the page doesn't show.
5. **Should renaming someone keep what was said about them?** Answer "No" for Ann Lee and A. Lee, and rename them Bo Wu and B. Wu: those two are "declared to be different" without being asked about. Rename the example's Jonas Berg and its business: he's "Complete" with the made-up address, and nothing says that it was an example.

The limits that the owner has already settled behaved as README.md says: "1.000" is 1%, "Top" and "Top Ltd" stay two companies, a form that's 100% unexplained is ready to sign, and combining two people keeps one date of birth.

One nuisance: on the People step, type a threshold that adds a person's section, and click "Next: Declaration" without pressing Enter. The button moves and the click is missed. `run_random_steps(300)` also stops on a missed click of that button.
