# Reviews

## 2027-01-08, of 01ad51c

A slash begins a new row. "The tank" is `Well,Tank,100 / Tank,Hall,60 / Tank,Yard / Tank,Leak`, pasted under File. Everything here was seen in Chromium, with real key presses and clicks. Each bug's case starts on a freshly loaded page.

### What was tried

- About 530 random diagrams, with loops, accuracies and amounts of up to four decimals, were pasted and then merged. Their contradictions, gaps, deduced amounts and ranges were compared with a separate calculation, as were each merge, its refusal and its Undo. None differed. Where there was a contradiction, only its presence and the typed figures were compared, and where there was a gap, the deduced amounts weren't.
- Four long, thin diagrams of 150 places and nearly 300 flows opened in about two seconds. A change or a merge took under one.
- Two tabs, a save that was cut short, Reopen after a reload, a sheet pasted twice, odd names and headings, the chart's download, and keys pressed in dialogs, menus, fields and a sorted or searched table.

### Bugs, worst first

**1. Ctrl+Z in a field makes up an amount, which is saved as typed.**

- In the tank, select the 60 of Tank → Hall, press Backspace, and press Escape, which brings back 60. Press Ctrl+Z, and then Enter. The amount is now **6,060**. The same happens if the 60 is cleared with Enter and brought back by the Undo button, and Ctrl+Z is then pressed in its field.
- In `Well,Tank,100 / Tank,Hall,5 / Tank,Yard`, select the 5, press Backspace, type `7.50` and press Enter. Press Ctrl+Z to take that back, and then Enter. The amount is now **7.55**, and Tank → Yard is "= 92.45".
- In the tank, clear the 60 with Backspace and Enter. Paste `Gas,Boiler,500 / Boiler,Heat / Boiler,Flue`, whose message says that Undo brings back the old diagram. Click the amount of Boiler → Flue, press Ctrl+Z, and click the desk. Boiler → Heat now has **the other diagram's 60**, as typed, and Boiler → Flue is "= 440".

Ctrl+Z should bring back an earlier state, or do nothing, since SPEC.md says that typed amounts are never altered. Nobody typed 6,060 or 7.55, or any amount for Boiler → Heat. There's no message, and all three outlast a reload.

**2. Backspace after a reading in a searched table deletes a place and its flows.**

In the tank, click the Tank card, go to Table, and search for `Unknown`, to list what's left to measure. Type 15 for Tank → Yard and press Enter, so that its row leaves the list. Press Backspace, as if to mend the last digit.

Nothing should be deleted, as nothing is when the same keys are pressed under Measure next. Instead Tank goes, with all four flows and their readings. If a flow was chosen last, that goes: in the brewery, Town mains → Storage tank and its 820 went, while the search hid that row. There's no message. Undo brings them back, but not after a reload.

**3. Ctrl+Z after drawing a flow erases an earlier reading, and leaves the flow.**

In the tank, type 25 for Tank → Yard and press Enter. Drag Well's round arrow to Hall, press Ctrl+Z, and click the desk.

Help lists Ctrl+Z as Undo, so Well → Hall should go and the 25 should stay. Instead Well → Hall stays, however often Ctrl+Z is pressed, and Tank → Yard is saved as blank. Likewise, after changing the 60 to 55 and clicking "+ Source", Ctrl+Z keeps the new source and turns the 55 back to 60. The Undo button can bring the reading back until a reload.

**4. A control character in a name spoils the chart's download.** This one is minor.

Paste the tab-separated row `Well`, `Tank␋A`, `100`, where ␋ is U+000B, which some office programs use for a line break. The page accepts the name and draws the chart, so Download SVG should give that chart. The file isn't valid XML, and Chromium opens it with "Invalid character U+000B".

### For the owner to decide

README.md allows each of these, or doesn't rule it out, but each could hurt someone.

- **Should a merge of a typed flow and a blank one settle other flows?** In `From,To,Amount,Accuracy / Well,Tank,, / Bore,Tank,70,10% / Tank,Hall,50, / Tank,Drain,,`, Tank → Drain is "13 or more". Merge Bore into Well, and "It has to be 20", with every flow known. One meter's 70 now stands for both pipes, and has lost its 10%. A message asks for a check for 12 seconds, and doesn't mention the accuracy. Nothing marks the flow after that.
- **Should a reading that's typed over a deduced one in a downloaded table be ignored?** Under the table's headings, `Well,Tank,100,,,,Typed / Tank,Hall,,95,,,Deduced` opens with Tank → Hall "= 100". The 95, and so the contradiction, is dropped without a word.
- **Should a heading that's nearly right pass without a word?** Pasted with tabs, a fourth column headed `Accuracy %` is ignored, so 100 in and 99 out at 2% is a contradiction. `From,To,Accuracy (%) / Well,Tank,2` types an amount of 2, and `From,To,Year / Well,Tank,2026` one of 2,026. The headings `Source,Destination,2026` become a flow of 2,026.
- **Should ditto marks be refused?** Pasted with tabs, `Well,Tank,100 / Tank,Hall,50 / ",Yard,20 / ",Leak,30` has its last two rows read as one flow of 30, from a place called "Yard 20".
- **Two misreadings that README.md names do happen, with no message.** A pasted `1.200` is 1.2, and `Well,Tank,1,200,,,Typed` under the table's headings is 1.

## 2027-01-08, a second review, of 699f358

The code is the same as above, so those four bugs stand. The slash and "the tank" mean the same here, and all this was seen in the release build, in Chromium.

### What was tried

- About 490 random diagrams of up to six junctions, with amounts of up to fifteen digits, were compared with a separate calculation. 100 had a gap and 53 a contradiction. This covered what the first review left out: every status, deduced amount and range beside those, and each named group and its totals. The sums in flows' details added up, and about 190 lists of suggested measurements, with no gap, settled the rest. Nothing differed.
- Leaving the tab in the middle of an entry, right-to-left names, drags that end off the drawing, a phone's taps and turning it, and killing the browser a second after a change.
- Opening the page's own files, with names that look like formulas, and files that were cut short, edited, in UTF-16, or a meter's log of 300,000 rows. About 30 more odd sheets were pasted.
- A tangled diagram of 297 flows opened in under two seconds. Holding an arrow key on one of its cards for 3 seconds kept the page busy for 15.

### Bugs, worst first

**5. A look at another tab in the middle of an amount changes the amount.**

In the tank, click the amount of Tank → Yard and type `2.`. Go to another browser tab, as if to check the next digit, come back, type `5` and press Enter.

The amount should be 2.5, as it is without leaving, since SPEC.md says that typed amounts are never altered. README.md lets the page enter the `2.` when it's hidden, but the field still has the cursor, and its point has been taken out. So the amount is **25**, Tank → Leak is "= 15", and "Every flow is known". Likewise `0.0` and then `5` gives **5**, for 0.05. There's no message, and both outlast a reload.

**6. With Hebrew or Arabic names, the side panel shows flows backward.**

Paste `באר,מיכל,100 / מיכל,קירור / קירור,מיכל / קירור,ביוב`. In English that's `Well,Tank,100 / Tank,Cooling / Cooling,Tank / Cooling,Sewer`.

Measure next wants Tank → Cooling, which the drawing numbers 1, so its arrow should point at Cooling's name. On the screen it has Cooling's name on the left, Tank's on the right, and an arrow that points right. That's the return pipe, so she's sent to the wrong meter. Its reading of 400, typed there, becomes the supply, and the return is "= 300", where they should be 500 and 400. There's no contradiction to warn her. "Also settles" and the heading of a flow's details are backward too, and Arabic names do the same in Measure next.

**7. Backspace after a look at another tab deletes the place that was being renamed.**

In the tank, double-click the Tank card and type `Main tanj`. Go to another browser tab, come back, and press Backspace to mend the last letter.

That should take off the j, or do nothing. Instead the place goes, with all four flows and their readings, and there's no message. Undo brings them back, but not after a reload. This is the same harm as bug 2, with no table or search.

**8. A flow that's let go over the side panel joins a card that's hidden behind it.** This one is minor.

In the tank, drag the desk to the right until Yard is wholly behind the side panel. Drag Well's round arrow onto the panel, and let go where Yard would be. No card is showing there, so no flow should be drawn. Well → Yard is added.

### For the owner to decide

- **Should a sheet warn when a place that both gives and takes back becomes a junction?** A river or a power grid is often both. In `River,Plant,100 / Plant,River / Plant,Evaporation`, River has to balance, so Plant → Evaporation is "= 0" and "Every flow is known". Typing the real 80 for Plant → River gives "River doesn't balance". README.md gives this rule, but the page doesn't hint that River should be two places, and its kind can't be changed until a flow is deleted.
- **Should the page say when the diagram's accuracy applies to no flow?** In `Well,Tank,100 / Tank,Hall,97`, give the first flow its own 1%, download the table, and open that. Setting the meters' accuracy to 5% now leaves the contradiction, though it cleared it before, since Tank → Hall has come back with its own 0%.
- **Should a sheet say when it takes two spellings for one place?** In `Furnace,CO,30 / Co,Furnace,100 / Furnace,Alloy`, carbon monoxide and cobalt become one junction, with a contradiction.
- **Should each arrow key on a card be a step for Undo?** Undo keeps 200 steps, which README.md doesn't say. After deleting Leak in the tank and nudging a card 201 times, Undo can't bring Leak back. A held key would do that in about seven seconds.

## Since those reviews

Bugs 1, 2, 3, 5, 6 and 7 are mended, and a merge of a typed flow and a blank one is now refused. Bugs 4 and 8 stand. On the other questions, the owner has decided that the page stays as it is.
