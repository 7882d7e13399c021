# Reviews

## 2027-01-08, of e39145e

Two bugs were found. Neither loses data or breaks one of the brief's four rules.

### What was tried

The built page was worked in Chromium, with rehearsals and real ceremonies:

- Odd seals (1e5, -5, 0041170, 16 digits) and names (commas, quotes, markup, a formula, Arabic and Hebrew), through a reload, the minutes and the CSV. Used numbers in other spellings.
- Cards carried off, left behind and brought back, before and after the wipe. A tear after a recess and during a hold, too few witnesses, and two tabs ticking at once.
- All eleven older records, a file cut short, edited files, damaged storage, and putting a ceremony away, canceling that and opening an earlier copy.
- Printing to PDF, also in dark mode, and a screen 390 pixels wide. A history of 123 rows prints whole, though the screen only draws those in view.
- A plan of 100 custodians, in which no press took a second.

### Bugs

**1. The chair declares that every card is sealed and accounted for, after one was carried off with no bag.**

- Input: in the rehearsal, tick until "Seal Card 2" is next. Press "Someone left", and choose Ben Lindqvist and "Taken out of the room". Tick until "Return to the script" is next, call a recess, and tick to the end.
- Right answer: words that are true, since witnesses confirm them and sign the minutes. Card 2 was written, left with no bag, and never came back. For a card that's reported missing, the page already narrows both sentences.
- What it did: "Take the recess" says "Everything is under seal". "Wipe the Key machine" says "Every card is sealed and accounted for." The minutes have both, above a table that gives Card 2 as "With Ben Lindqvist, out of the room" and "Not in a bag". The key was rightly voided and made again.

**2. The custody chart shows a bag's number in the wrong order, beside a name in Arabic or Hebrew.**

- Input: plan a ceremony whose first two custodians are "محمد عبد الله" and "דוד לוי". Seal Card 1 in "004-1170" and Card 2 in "4658 4614", finish, and open Custody in a wide window.
- Right answer: 004-1170 and 4658 4614. README.md says that a bag's number is written the same way wherever it's shown whole.
- What it did: the bars show 1170-004 and 4614 4658, whole, and those are different numbers. The history below is right. It only shows in a picture of the page, since the bar's text is in the right order.

### For the owner to decide

Each of these was seen. They follow README.md or aren't ruled out by it, but could hurt.

1. **Should a card that went home and came back be read again?** After the wipe, have Amara Okafor leave with Card 1 and return. The ceremony closes and names her bag, which nobody has read since it left the room. A recess would have had it read.
2. **Should a wrong reading that's another bag's number raise an alarm?** Card 3 was read as the spare card's number. That spare was then brought in, matched, opened and written, with no word that two bags had shown one number. Nor is anything said when the wrong reading is a seal that was already broken.
3. **Should a wrong seal's numbers be barred?** Putting the ceremony away bars neither the number on record nor the one that was read. The number on record stays in the planner for the next ceremony, though that bag may have been cut off. A bag that's only found damaged is barred.
4. **Should opening an earlier copy of a ceremony bring a warning?** One was put away after a wrong seal on Card 3, and then a download from before that was opened in the same browser. It carried on with no warning: Card 3 could be read as right, and a seal that the browser had barred was back on the spare card. Every download is named ceremony-record.json, so copies are easy to mix up, also when the page asks the chair to see that this file has been saved.
5. **Should the barred numbers outlive a damaged save?** With the saved text cut short, the notice only says that the ceremony will be replaced. Starting a rehearsal then emptied the list of barred numbers too.
6. **Should sealing or a call-off be possible with too few witnesses?** If two of the three leave at "Take Card 1 out", nothing can be ticked, and the machine stays open with the key and a card in it.
7. **May the table hold enough cards to open the count?** If three custodians leave their cards after the wipe, three good shares of a 3-of-4 key lie on it in their bags. The chair's handling of bags isn't counted.
8. **Is a report needed for a card that's taken from the machine?** While it's in there, only "It doesn't work" is offered, and its custodian can't be recorded as leaving with it.
9. **Is it enough that names and files are taken on trust?** "Сhen Wei" with a Cyrillic С is accepted as a new deputy beside Chen Wei. A file with a stranger added to a step opens, and its minutes say that the stranger confirmed it. A number that's hidden for its check can be seen under Minutes.

### What's called proved

Three slips were planted in a copy, and each left all 223 claims proved: a right reading in another spelling was announced as wrong and struck, Card 1 began in a bag that wasn't the plan's, and the downloaded record had only the plan. README.md now says that these are only tested.

## 2027-01-08, of 75604fd

This second review looked where the first didn't, and found no new bug. The code hasn't changed, so the two bugs above still stand.

### What was tried

The built page was worked in Chromium:

- 66 rehearsals, played by a script through the page's own buttons, most with random mishaps. None panicked, stuck or had a step refused, and every history ended where the minutes' table says. The minutes of four were read for untrue words.
- 30 of those were played in the page as it was before the ticket (1af0fa6), with zeros and dashes in the new bags. Each record opened in today's page with the same minutes and CSV.
- Storage that's full or blocked, a browser that's killed just after a tick and just after a ceremony is put away, going back to a page that another tab has overtaken, and a record that's opened three days later.
- Whether a double click could strike a card, call a recess or call the ceremony off. In twelve window sizes, the confirming button was never under the first one.
- Very long names and 16-character seals, on a phone 360 pixels wide and printed on A4. A browser set to Arabic, and one set to Thai.
- 25 custodians and three void keys, which make 639 events. The slowest press, which attaches all 165 histories, took about a second.

### For the owner to decide

Each of these was seen. They follow README.md or aren't ruled out by it, but could hurt. They're numbered on from those above.

10. **What becomes of a PIN when a deputy takes a written card?** "Write a share" has everyone look away while a PIN is chosen. Have Amara Okafor leave Card 1 on the table once it's sealed. Elif Demir is sworn in and handed the bag, and the ceremony closes on that share, with no word about its PIN. If the cards have PINs, she can't use it, and nobody learns that until the count.
11. **Should a ceremony that's put away partway need a recess?** One was put away at "Unseal Card 2", with the machine open and holding the key. The question only said "Open it to carry on." Opened with the clock three days on, it went straight to "The seal on bag 12 matches the record", and closed on the same key. Only the dates in the minutes show the gap.
12. **Should something that turns up out of its bag be sealed?** Report Card 1 missing once it's sealed, and then found, with the note "Bag cut open, card loose". There's no other way to say that. The chair reads "We now put the bag with Card 1 in the evidence box, unopened", and the minutes' table gives its old seal. A torn bag that counts as damaged also goes in the box with no new bag round it, and a call-off then says "Everything in this room is under seal."
13. **Should the minutes' table give the number that a wrong seal really has?** Read Card 2 as 99999, and say that the seal is wrong. The table has it in the evidence box under 51529, and there's a history of "Bag 51529" but none of "Bag 99999". Whoever checks the box against the table finds no such bag, though the proceedings have both numbers.
14. **Should the page keep saying that it can't save?** With storage full, it says "Your changes couldn't be saved on this device." Once that was dismissed, three more steps were ticked with no warning. A reload in that state went back to "Make the key", with Card 1's cut bag whole again. "Download the record" does have the unsaved steps, but nothing suggests it.
15. **Should someone who was signed in with the wrong role be able to change it?** Under "Someone arrived", typing a name and pressing Enter records a deputy at once, before "Joining as" is reached. When the witnesses then ran short, that person was refused as one: "Someone in this ceremony already has that name."
16. **Should the minutes say how few people can open the count?** With both deputies and two custodians gone, the rehearsal closes with Ben Lindqvist and Chen Wei holding two cards each. The chair tells them to "keep them apart", and nothing says that two people now suffice for a 3-of-4 key.
17. **Should the sheet that's signed say what it belongs to?** The signatures printed on a page with no election, date or count of steps. A rehearsal's minutes say "rehearsal" once, at the very top, so its signatures and histories look like the real ones when it uses the real plan.
18. **Should a first-edition call-off warn of the key that it leaves?** Open old_records/on_hold.json and call it off. The Laptop goes in the safe with its key, and neither the chair nor the minutes say so.
