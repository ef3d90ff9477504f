# Reviews

## 2027-01-08, of 590517b

I tried the built page in Chromium, with real keys and clicks: the ticket's first two cases, marks over circles, faults and similar names, odd stakes and names, double clicks, Undo, two tabs, far time zones, full and cut-short storage, and PDFs. On 500 generated forms with marks and roles, a separate model agreed with all 466 downloads and all 34 circles. A ladder of 40 layers was quick, and with 500 shareholders a keystroke took about 0.6 s.

Below, the business is Shop and the threshold is "more than 25%".

### Bugs

**1. A faulty list behind a mark still decides who's declared to control the business, and nothing warns of it.**

- Input: Shop is held by Top 60% and Cy Diaz 40%. Top is held by Ann Lee 60% and Bo Wu 60%, so the form says that its stakes add up to 120%. Mark Top, with "Nasdaq", fill in the details and sign.
- Right answer: figures from that list aren't declared, or else its fault is shown and blocks signing. Two people can't each hold most of one company.
- It did: the warning went, and the form was signed. The declaration says that Ann and Bo each control Top and 60% of Shop, beside Cy's 40%. The download has "3/5", "3/5" and "2/5", and none of Top's holdings to check them by. With Mid in Bo's place, and Ann holding all of Mid, the signed declaration reads "60% directly + 60% through Mid = 120%".
- It fails the other way too. List only Ann in Top, change her stake to "900 of 1.000", which can't be read, and mark Top. The error goes, and the form can be signed with no word of her, though README.md says that a mark never hides someone who controls the business.

**2. Combining two companies by correcting a name loses a half-typed shareholder.** This one is small.

- Input: Shop is held by Top 40%, Tpo 20% and Cy Diaz 40%, with his details. Under Tpo, type the person "Ann Lee" and "100", and don't press Add. Correct Tpo's name to "Top", and press Combine.
- Right answer: the typing moves to Top and holds up signing, as it does when "Yes" combines two companies.
- It did: the typing vanished without a word, and the form was "Ready to sign" without Ann, who would own 60%. Undo doesn't bring it back.

### For the owner to decide

1. **Should the declaration warn when the unexplained share could hide whoever controls the business?** Shop is held by Top 60% and Cy Diaz 40%, Top by Mid 60% and Cy 40%, and Mid by Cy 40%. It's signed with 21.6% unexplained and no warning, yet whoever has the rest of Mid controls Shop with 60%. The warning goes by ownership alone, though the declaration's threshold is "whether owned or controlled".
2. **Should the provider be told that a mark has set holdings aside?** Ann Lee holds all of Top, which holds 50% of Shop. Once Top is marked, neither the declaration nor the download has any trace of her, even as left out. A circle through Top and Shop also stops blocking. Combining an unmarked company with a marked one sets its owners aside too, and the question doesn't say so.
3. **Should a marked company with a majority be asked who controls it?** If Top holds 60%, its controller is declared if they were listed before it was marked, and is never asked for if it was marked first.
4. **Should names that are set aside still block signing?** With "Top Ltd" and "Top Ltd." both behind a mark, and shareholders in each, "Yes" says to remove one of two lists that the page doesn't show.
5. **Should renaming someone keep what was said about them?** Answer "No" for Ann Lee and A. Lee, and rename them Bo Wu and B. Wu: those two are "declared to be different" without being asked about. Rename the example's Jonas Berg and its business: he's "Complete" with the made-up address, and nothing says that it was an example.

The limits that the owner has already settled behaved as README.md says: "1.000" is 1%, "Top" and "Top Ltd" stay two companies, a form that's 100% unexplained is ready to sign, and combining two people keeps one date of birth.

One nuisance: on the People step, type a threshold that adds a person's section, and click "Next: Declaration" without pressing Enter. The button moves and the click is missed. `run_random_steps(300)` also stops on a missed click of that button.

## 2027-01-08, second review, of 4dcfd14

The code is still that of 590517b, so the bugs and questions above stand. I ran the released site in Chromium, and printed through the browser's own print dialog as well as its headless PDF.

These showed no bug: coming back by the Back button or to a frozen tab after another tab's edit, blocked storage, a correction that's open while another tab removes its person, retyping part of a date, Japanese input, control characters in names, four browser languages and a 320-pixel screen. In 60 runs of 250 random edits, nothing panicked, the fields that I compared matched what was saved, and undoing everything, redoing it and reloading each gave the right declaration. With stakes such as "12,345 of 9,876,543", a keystroke took 0.2 s with 200 shareholders, 0.4 s with 60 layers and 4 s with 150 layers.

Below, the business is Shop and the threshold is "more than 25%", unless it says otherwise.

### Bugs

**1. "Print or save as PDF" leaves most of a long table of shares out of the signed declaration.**

- Input: Shop is held by Ann Lee 40%, Big Bank plc 10%, marked with "Nasdaq", and 90 people, "Holder 1" to "Holder 90", with 0.5% each. Fill in Ann's details, sign, press "Print or save as PDF", and save it. The window was 1280 by 900.
- Right answer: the table has all 93 rows, and they come to 100%. Ctrl+P on the same page prints them all, and this is the copy that the provider gets.
- It did: the table has 17 rows, which come to 48%, then "[… +76]" and three pages with only its heading. The rows for the bank and the unexplained share are among those missing. With the page scrolled to its end first, the table has just its last five rows, and lacks Ann, the only beneficial owner. The other sections are printed.
- With 82 people and no bank the table was whole, and with 83 it was cut. Headless Chromium's PDF doesn't show this. To see it with no screen, start Chromium with `--ozone-platform=headless --kiosk-printing` in place of `--headless`, with "Save as PDF" as its printer.

**2. A replaced form can be lost for good, though the page promises that Undo can bring it back.** This one is small.

- Input: Ann Lee holds 60% of Shop, with her details, and the form is signed. Have it open in two tabs. In the first, press "New form", which says "Until you leave the page, Undo can bring back all but a half-typed shareholder or role", and then Replace. In the second, name the business "Cafe". Go back to the first.
- Right answer: the signed form can be brought back, since neither page was left, or else the question doesn't promise that it can.
- It did: Undo is disabled in the first tab, and in the second it only goes back to the blank form. The signed form is gone from storage. In a single tab, it's also out of Undo's reach after 201 further changes. README.md gives neither limit.

**3. The chart is printed faded if the pointer is resting on it.** This one is small too.

- Input: Shop is held by Ann Lee 60% and Top 40%, and Bo Wu holds 50% of Top. Sign, rest the pointer on Ann's box, and press Enter on "Print or save as PDF".
- Right answer: the whole chart is printed plainly, as it is whatever the zoom.
- It did: in the PDF, Bo, Top, the "Not listed" box and their stakes are so faint that they can hardly be read.
- The fading can also stick on the screen. With only Ann's 60% listed, rest the pointer on "Not listed" and type 100 for her stake. The whole chart fades, and stays so when the pointer is moved away.

### For the owner to decide

1. **Should a title or a suffix raise the question about two names?** Shop is held by John Smith 15%, Mid 30% and Cy Diaz 55%, and Mid by "Mr John Smith" 50% and Di Fox 50%. Nothing is asked, and it's signed without the details of a man who owns 30%. The same goes for "Dr. John Smith", "John Smith Jr", "Smith, J." and "Jon Smith", and for "Maria Garcia" with "Maria Garcia Lopez". README.md says that names which are "nearly the same" are asked about, and gives the limit only for companies.
2. **Should "Yes" keep the fuller of two names?** List "A. Lee" with 10% and Top with 90%, and then "Ann Lee" with all of Top and her details. After "Yes", the signed download identifies the sole owner only as "A. Lee". The first name listed is kept even if that entry is set aside behind a mark.
3. **Should the warning about the unexplained share go by 25% as well?** At "more than 50%", Ann Lee holds 55%, and Top holds 45% with nobody listed. The declaration gives the 45%, but doesn't say that it could hide a large owner. A listed owner of that 45% would be named as left out by the threshold.
